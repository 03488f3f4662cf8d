// How a drummer and their lane of the chart look at one moment of a passage.
import math { pi }
import ./drums { Drum }
import ./weave { Passage }

const swing_ms = 400
const flash_ms = 400
const shrug_ms = 300

pub data Pose {
  left: F64 = 0.0,  // Each hand's height is from 0, on the drum, to 1.
  right: F64 = 0.0,
  flash: F64 = 0.0,  // This is 1 at a stroke, and fades to 0.
  counted: Int = 0,  // This runs from 1 up to the drummer's count, on which they strike.
}

pub fn pose_at(passage: Passage, drum: Drum, now_ms: Int) -> Pose {
  piece = passage.piece
  beat = piece.beat_at(now_ms)

  // A full count means a stroke, so the counting stops when the passage does.
  counted = if beat < passage.first { 0 } else { (min(beat, passage.last) - 1) % drum.count + 1 }
  if is_shrugging(passage, drum, now_ms) { return Pose { left: 1.0, right: 1.0, counted } }

  part = passage.part(drum)
  turn = beat.floor_div(drum.count)
  (last, next) = (turn * drum.count, (turn + 1) * drum.count)
  flash = if part.has(last) { 1.0 - share(now_ms - piece.time_of(last), flash_ms) } else { 0.0 }
  lift = if part.has(next) { swing(piece.time_of(next) - now_ms) } else { 0.0 }
  if turn % 2 == 0 {
    Pose { right: lift, flash, counted }
  } else {
    Pose { left: lift, flash, counted }
  }
}

// The beat of the stroke that this drum is sounding, if there is one.
pub fn sounding_at(passage: Passage, drum: Drum, now_ms: Int) -> Int? {
  beat = passage.piece.beat_at(now_ms)
  if passage.part(drum).has(beat) { beat } else { none }
}

fn is_shrugging(passage: Passage, drum: Drum, now_ms: Int) -> Bool {
  hole = passage.hole else return false
  hole.drum == drum and (now_ms - passage.piece.time_of(hole.beat)).abs() < shrug_ms
}

// A hand rises slowly and comes down fast.
fn swing(until_ms: Int) -> F64 {
  if until_ms >= swing_ms { 0.0 } else { (pi * share(until_ms, swing_ms).pow(0.6)).sin() }
}

fn share(ms: Int, whole_ms: Int) -> F64 { min(F64(ms) / F64(whole_ms), 1.0) }
