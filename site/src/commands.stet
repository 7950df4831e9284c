// The keyboard's shortcuts.
import widgets/shortcuts { Command }
import ./gesture { Tool }
import ./pointer
import ./studio

pub type Order = play | pick(Tool) | undo | redo | cancel

pub const commands: List<Command<Order>> = [
  Command { id: :play, label: "Hatch or pause", keys: "h" },
  Command { id: :pick(:pen), label: "Pen", keys: "p" },
  Command { id: :pick(:egg), label: "Egg", keys: "g" },
  Command { id: :pick(:eraser), label: "Eraser", keys: "e" },
  Command { id: :pick(:knife), label: "Knife", keys: "k" },
  Command { id: :undo, label: "Undo", keys: "mod+z" },
  Command { id: :redo, label: "Redo", keys: "mod+shift+z" },
  Command { id: :cancel, label: "Drop the stroke in hand", keys: "escape" },
]

pub fn run(order: Order) {
  match order {
    :play => studio.play_or_pause()
    :pick(tool) => studio.pick_tool(tool)
    :undo => studio.undo()
    :redo => studio.redo()
    :cancel => pointer.drop_press()
  }
}
