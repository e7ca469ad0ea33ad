// Keeps the storm in the page's address, so that it can be reloaded, gone back to or sent to a
// friend, and saves its sound as a file.
import browser
import router
import widgets/toasts
import ./gestures
import ./link
import ./session
import ./wav
import ./words

// Whether the storm on the page is one that came in a link, and hasn't been changed since.
pub live is_from_link = @opened_code == @code

var opened_code = ""
live code = link.code_for(session.sketch)

// Two steps of the history may have the same address, so this waits for a move and not a change.
task follow_history {
  loop {
    open_address()
    await Window.wait_for(["popstate"])
  }
}

fn open_address() {
  gestures.call_off()
  linked = router.fragment()
  if linked.is_empty() {
    session.start_over()
  } else if link.sketch_in(linked) is some(sketch) {
    session.open(sketch)
    @opened_code = linked
  } else {
    toasts.show("That link has no bolt in it. Perhaps it was cut short.", kind: :warning)

    // Left as it is, this step would have no storm to come back to.
    write_address()
  }
}

pub fn add_step() { router.step("#{@code}") }

// The address is the only place where a drawn bolt is kept, so it's written at once. But a drag or
// a held key waits until it's let go, since after many quick changes the router holds the next ones
// back, and Back would lose them.
task keep_address {
  run while session.has_changed and not gestures.is_walking and not gestures.is_key_held
  restart on @code

  write_address()
}

fn write_address() { router.replace("#{@code}") }

pub action copy_link() {
  skip if running

  write_address()
  if await Clipboard.write("{window.location.href.cut('#').0}#{@code}") {
    toasts.show("The link is copied. It has this bolt, and where you stand.", kind: :success)
  } else {
    toasts.show("This browser wouldn't copy the link, but it's in the address bar.", kind: :warning)
  }
}

pub action save_sound() {
  skip if running

  await until session.thunder is not none
  sound = session.thunder else return
  Files.download(Files.from_bytes("thunder.wav", "audio/wav", wav.encode(sound)))
  silence = words.time(session.storm.first().delay)
  toasts.show("The file begins at the flash, so its thunder comes after {silence}.")
}
