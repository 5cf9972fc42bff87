// The keyboard's shortcuts, and what each does.
import widgets/shortcuts { Command }
import ./brush { Tool }
import ./studio

pub type Action = choose(Tool) | resize(change: Int) | whistle | undo | redo

pub const commands: List<Command<Action>> = [
  Command { id: :choose(:cloud(:drizzle)), label: "Drizzle", keys: "1" },
  Command { id: :choose(:cloud(:shower)), label: "Shower", keys: "2" },
  Command { id: :choose(:cloud(:downpour)), label: "Downpour", keys: "3" },
  Command { id: :choose(:banana), label: "Banana", keys: "4" },
  Command { id: :choose(:sunbeam), label: "Sunbeam", keys: "5" },
  Command { id: :resize(-10), label: "Smaller cloud", keys: "[" },
  Command { id: :resize(10), label: "Larger cloud", keys: "]" },
  Command { id: :whistle, label: "Whistle", keys: "w" },
  Command { id: :undo, label: "Undo", keys: "mod+z" },
  Command { id: :redo, label: "Redo", keys: "mod+shift+z" },
]

// A key that's held down repeats, which mustn't keep the whistle going on and off.
pub fn run(chosen: Action, is_repeat: Bool) {
  match chosen {
    :choose(tool) => brush.choose(tool)
    :resize(change) => brush.resize(brush.radius + change)
    :whistle => if not is_repeat { studio.act(:whistle) }
    :undo => studio.undo()
    :redo => studio.redo()
  }
}
