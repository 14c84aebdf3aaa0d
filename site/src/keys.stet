import widgets/shortcuts { Command }
import ./game

pub type Move = earlier | later | lengthen | shorten | leap | clear | pin | undo | redo | hint

pub const commands: List<Command<Move>> = [
  Command { id: Move.earlier, label: "Earlier month", keys: "a" },
  Command { id: Move.later, label: "Later month", keys: "d" },
  Command { id: Move.lengthen, label: "Lengthen", keys: "w" },
  Command { id: Move.shorten, label: "Shorten", keys: "s" },
  Command { id: Move.leap, label: "Leap month, or strike it", keys: "e" },
  Command { id: Move.clear, label: "Clear from here", keys: "c" },
  Command { id: Move.pin, label: "Pin, or unpin", keys: "p" },
  Command { id: Move.hint, label: "Hint", keys: "h" },
  Command { id: Move.undo, label: "Undo", keys: "mod+z" },
  Command { id: Move.redo, label: "Redo", keys: "mod+shift+z" },
]

pub fn run(move: Move) {
  match move {
    :earlier => game.choose_month(game.month - 1)
    :later => game.choose_month(game.month + 1)
    :lengthen => game.proclaim(:lengthen)
    :shorten => game.proclaim(:shorten)
    :leap => game.toggle_leap()
    :clear => game.clear_from_here()
    :pin => game.toggle_pin()
    :undo => game.undo_move()
    :redo => game.redo_move()
    :hint => game.ask_astronomer()
  }
}
