// The keyboard's shortcuts.
import widgets/shortcuts { Command }
import ./game
import ./moves

pub type Action = pour | flip_top | take_off_top | lift_top | put_on | turn_over | undo | hint

pub const all: List<Command<Action>> = [
  Command { id: :pour, label: "Pour the jugs", keys: "p" },
  Command { id: :flip_top, label: "Flip the top ring", keys: "f" },
  Command { id: :take_off_top, label: "Take off the top ring", keys: "backspace" },
  Command { id: :lift_top, label: "Lift the top ring to the board", keys: "l" },
  Command { id: :put_on, label: "Put the piece on the urn", keys: "o" },
  Command { id: :turn_over, label: "Turn the piece over", keys: "t" },
  Command { id: :undo, label: "Undo", keys: "mod+z" },
  Command { id: :hint, label: "Take a hint", keys: "h" },
]

pub fn run(command: Action) {
  match command {
    :pour => game.pour_jugs()
    :flip_top => moves.flip(game.bench.stack.last() else return)
    :take_off_top => moves.take_off(game.bench.stack.last() else return)
    :lift_top => moves.lift(game.bench.stack.last() else return)
    :put_on => moves.put_on()
    :turn_over => moves.turn_over()
    :undo => game.undo_move()
    :hint => moves.take_hint()
  }
}
