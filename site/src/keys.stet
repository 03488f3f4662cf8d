// The keyboard. Space taps, a drummer's number picks them, and Escape stops the drums.
import widgets/shortcuts { Command }
import ./game
import ./player
import ./rules/drums { Drum }
import ./rules/weave { Piece }
import ./saved

type Move = tap | name(Drum) | hear(Piece, Drum) | stop_round | stop_replay

var listener = shortcuts.Listener()

live commands: List<Command<Move>> = match game.phase {
  :ready(level, _) => level.piece.circle.map(drum => pick(drum, :hear(level.piece, drum)))
  :practice_room(_) =>
    Drum.all.map(drum => pick(drum, :hear(saved.settings.piece_with(drum), drum)))
  :playing(listening, _) => listening.piece.circle.map(drum => pick(drum, :name(drum))) + [
    Command { id: Move.tap, label: "I heard a hole", keys: "space" },
    Command { id: Move.stop_round, label: "Stop this round", keys: "escape" },
  ]
  else => [Command { id: Move.stop_replay, label: "Stop", keys: "escape" }]
}

// A drum's key is the last digit of its count, so the cymbal's is 1.
fn pick(drum: Drum, move: Move) -> Command<Move> {
  Command { id: move, label: drum.title, keys: "{drum.count % 10}" }
}

pub fn press(event: KeyEvent) {
  move = @listener.press(event, @commands) else return

  // A key that's held down would drag the tap along with it.
  if event.repeat { return }
  match move {
    :tap => game.tap()
    :name(drum) => game.answer(drum)
    :hear(piece, drum) => player.audition(piece, drum)
    :stop_round => game.stop_round()
    :stop_replay => player.stop()
  }
}
