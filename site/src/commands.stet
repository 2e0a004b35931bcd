// The keyboard's shortcuts. The screens that obey them and How to play all read these lists.
import widgets/shortcuts

pub type Command = hint | undo | redo | next_strip | previous_strip

// These work in a puzzle and in the studio.
pub const undo_commands: List<shortcuts.Command<Command>> = [
  shortcuts.Command { id: Command.undo, label: "Undo", keys: "mod+z" },
  shortcuts.Command { id: Command.redo, label: "Redo", keys: "mod+shift+z" },
]

pub const puzzle_commands: List<shortcuts.Command<Command>> = [
  shortcuts.Command { id: Command.hint, label: "Hint, or more of one", keys: "h" },
  shortcuts.Command { id: Command.next_strip, label: "Next strip", keys: "n" },
  shortcuts.Command { id: Command.previous_strip, label: "Previous strip", keys: "p" },
]
