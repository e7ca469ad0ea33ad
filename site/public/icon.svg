<svg xmlns="http://www.w3.org/2000/svg" viewBox="0 0 32 32"><rect width="32" height="32" rx="7" fill="#11162b"/><path d="M19 3 8 18h7l-3 11 12-16h-7z" fill="#ffcf70"/></svg>
