// Runs in every tab before the page does, so any check that runs there can use these.

const find = selector => document.querySelector(selector)
const frame = () => new Promise(requestAnimationFrame)
const pause = milliseconds => new Promise(resolve => setTimeout(resolve, milliseconds))

// Waits for a frame, and then for as many more as it takes.
async function until(condition) {
  const deadline = Date.now() + 30_000
  for (await frame(); !condition(); await frame()) {
    if (Date.now() > deadline) throw new Error(`this never came true: ${condition}`)
  }
}

// The page is ready once it has worked out its thunder, and drawn the wave.
const ready = () => until(() => find(".wave"))

// Nearest, First heard, Last heard and Segments.
const figures = () => [...document.querySelectorAll("dd")].map(figure => figure.textContent)
