// Carries shortcuts to the screen that's showing. Only the page's outermost element hears keys from
// the masthead, or with nothing focused, so that calls `hear`, and a screen draws `Shortcuts`.
import widgets/shortcuts
import ./commands { Command }

pub data Press { command: Command, is_repeat: Bool }

var listener = shortcuts.Listener()

// It's empty on a screen that has no shortcuts.
var wanted: List<shortcuts.Command<Command>> = []

// A press waits here only until the event's handlers are done.
var heard: Press? = none

pub fn hear(key: KeyEvent) {
  command = @listener.press(key, @wanted) else return
  @heard = Press { command, is_repeat: key.repeat }
}

// These commands work for as long as this is drawn, which only one screen does at a time.
pub view Shortcuts(commands: [shortcuts.Command<Command>], on.press: Press) {
  task ask_for_commands {
    @wanted = commands
    on_exit(() => @wanted = [])
    await sleep(forever)
  }

  task pass_on {
    run while @heard is not none

    if @heard.take() is some(press) { on.press(press) }
  }
}
