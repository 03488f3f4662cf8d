// What the player is told about a round.
import ./outcome { Outcome }
import ./round { Round, catch_ms }

pub fn about_cover(round: Round) -> Text {
  var names = round.piece.cover(round.hole).map(drum => "the {drum.name}")
  last =
    names.pop() else return "No other drum was due on that beat, so the hole was out in the open."
  others = if names.is_empty() { last } else { "{names.join(", ")} and {last}" }
  "It was hidden under {others}, so the beat only sounded thinner."
}

pub fn about_tap(outcome: Outcome) -> Text {
  match outcome.timing() {
    :caught(ms) => "You caught it, in {seconds(ms)}."
    :early(ms) => "You tapped {seconds(ms)} before the hole."
    :late(ms) => "You tapped {seconds(ms)} after the hole. The limit is {seconds(catch_ms)}."
    :no_tap => "It slipped by without a tap."
  }
}

pub fn about_name(outcome: Outcome) -> Text {
  named = outcome.named else return "You didn't name a drum."
  if outcome.is_named() {
    "You named the {named.name}. That's the one."
  } else if not outcome.reached_hole() {
    "You blamed the {named.name} before anyone had skipped."
  } else {
    "You blamed the {named.name}, who never missed."
  }
}

// This rounds up, so that a tap that's only just late doesn't read as on the limit.
pub fn seconds(ms: Int) -> Text {
  hundredths = ms.ceil_div(10)
  "{hundredths / 100}.{(hundredths % 100).zero_pad(2)} s"
}
