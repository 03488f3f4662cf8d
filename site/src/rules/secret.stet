// A round that hasn't been answered yet. `open` is the only way to look inside, and the claims in
// app.stet say who may call it, so give this type no other method that reads the round.
import ./drums { Drum }
import ./listening { Listening }
import ./outcome { Outcome, judge }
import ./round { Round }

// The seal takes away `==`, which would find the hole by trying each round in turn. The round is
// beside it and not in it, since a claim can't look into a seal.
sealed Seal

pub type Secret { round: Round, seal: Seal<()> }

pub fn Secret.new(round: Round) -> Secret {
  claim result.round == round

  Secret { round, seal: Seal(()) }
}

// The hole comes out with the verdict, and only after a tap or once the drums have stopped.
pub fn Secret.open(self, listening: Listening, named: Drum?) -> Outcome {
  proved require listening.can_answer()
  claim result == judge(@round, listening, named)

  judge(@round, listening, named)
}
