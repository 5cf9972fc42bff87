// What the buttons and the keyboard's shortcuts do.
import widgets/shortcuts { Command }
import ./rules/cloud { Rain }
import ./studio

pub type Action = choose(Rain) | resize(change: Int) | undo | redo

pub const commands: List<Command<Action>> = [
  Command { id: :choose(:drizzle), label: "Drizzle", keys: "1" },
  Command { id: :choose(:shower), label: "Shower", keys: "2" },
  Command { id: :choose(:downpour), label: "Downpour", keys: "3" },
  Command { id: :resize(-10), label: "Smaller cloud", keys: "[" },
  Command { id: :resize(10), label: "Larger cloud", keys: "]" },
  Command { id: :undo, label: "Undo", keys: "mod+z" },
  Command { id: :redo, label: "Redo", keys: "mod+shift+z" },
]

pub fn run(chosen: Action) {
  match chosen {
    :choose(rain) => studio.choose_rain(rain)
    :resize(change) => studio.resize_cloud(studio.brush.radius + change)
    :undo => studio.undo()
    :redo => studio.redo()
  }
}
