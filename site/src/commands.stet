// What the buttons and the keyboard's shortcuts do.
import widgets/shortcuts { Command }
import ./studio { Tool }

pub type Action = choose(Tool) | resize(change: Int) | undo | redo

pub const commands: List<Command<Action>> = [
  Command { id: :choose(:cloud(:drizzle)), label: "Drizzle", keys: "1" },
  Command { id: :choose(:cloud(:shower)), label: "Shower", keys: "2" },
  Command { id: :choose(:cloud(:downpour)), label: "Downpour", keys: "3" },
  Command { id: :choose(:peel), label: "Banana", keys: "4" },
  Command { id: :choose(:sunbeam), label: "Sunbeam", keys: "5" },
  Command { id: :resize(-10), label: "Smaller cloud", keys: "[" },
  Command { id: :resize(10), label: "Larger cloud", keys: "]" },
  Command { id: :undo, label: "Undo", keys: "mod+z" },
  Command { id: :redo, label: "Redo", keys: "mod+shift+z" },
]

pub fn run(chosen: Action) {
  match chosen {
    :choose(tool) => studio.choose(tool)
    :resize(change) => studio.resize_cloud(studio.radius + change)
    :undo => studio.undo()
    :redo => studio.redo()
  }
}
