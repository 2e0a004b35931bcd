// Whether the window is as narrow as a phone's, where pins are drawn larger.

const narrow_window = "(max-width: 32rem)"

pub var is_narrow = Window.matches_media(narrow_window)

task follow_window {
  loop {
    await Window.wait_for(["resize"])
    @is_narrow = Window.matches_media(narrow_window)
  }
}
