// Sending a puzzle on.
import browser
import widgets/toasts

pub fn link_to(name: Str) -> Text {
  "{browser.window.origin}{browser.window.location.pathname}?play={name}"
}

// The advice says what to do instead, if the browser won't copy.
pub action copy_link(name: Text, advice: Text) {
  skip if running

  if await Clipboard.write(link_to(name)) {
    toasts.show("Link copied.", kind: :success)
  } else {
    toasts.show("That couldn’t be copied. {advice}", kind: :warning)
  }
}
