// Plays a passage, and keeps the picture in step with it. It only keeps the part that's acted out,
// since the rest may hold a secret hole.
import ./rules/cues { Sound, cues, start_ms }
import ./rules/drums { Drum }
import ./rules/pose { Pose, pose_at, sounding_at }
import ./rules/weave { Passage, Piece }
import ./sound/speaker { Speaker }

// The last stroke gets this long to ring.
const tail_ms = 400

// The time in the piece that's being heard, or none in silence.
pub var now_ms: Int? = none
pub var muted: List<Drum> = []
pub var is_ticking = false
pub var has_no_sound = false

var end_ms = 0

// The strokes for which the drummers move and the chart's dots light. It's all that's being played,
// except in a round, where it stops short of any beat that could be the hole.
var acted: Passage? = none

pub live is_playing = @now_ms is not none

pub fn play(passage: Passage) {
  claim before cues(asked) { asked == passage }
  claim Speaker.play called
  claim @acted == some(passage)

  play_acting(passage, passage)
}

pub fn play_acting(passage: Passage, to_act: Passage) {
  // A stroke is only acted out if it's part of what's being played.
  proved require to_act.is_within(passage)
  claim @acted == some(to_act)
  claim before cues(asked) { asked == passage }
  claim Speaker.play called

  mix()
  @end_ms = passage.piece.time_of(passage.last) + tail_ms
  @has_no_sound = not Speaker.play(cues(passage), start_ms(passage))
  @now_ms = if @has_no_sound { none } else { Speaker.position_ms() }
  @acted = to_act
}

pub fn audition(piece: Piece, drum: Drum) { play(piece.first_stroke(drum)) }

pub fn pose_of(drum: Drum) -> Pose {
  if @acted is some(passage) and @now_ms is some(ms) { pose_at(passage, drum, ms) } else { Pose {} }
}

// The beat whose dot is lit in this drum's lane.
pub fn sounding(drum: Drum) -> Int? { sounding_at(try @acted, drum, try @now_ms) }

// Each screen starts in silence, and with no drum muted.
pub fn reset() {
  stop()
  @muted = []
}

pub fn stop() {
  Speaker.stop()
  @now_ms = none
}

pub fn toggle_muted(drum: Drum) {
  if @muted.has(drum) { @muted.retain(other => other != drum) } else { @muted.push(drum) }
  mix()
}

pub fn set_ticking(is_on: Bool) {
  @is_ticking = is_on
  mix()
}

fn mix() {
  var silent = @muted.map(drum => Sound.stroke(drum))
  if not @is_ticking { silent.push(:tick) }
  Speaker.mute(silent)
}

task follow_speaker {
  run while @is_playing

  loop {
    _ = await Window.next_frame()
    position = Speaker.position_ms()
    @now_ms = if position < @end_ms { position } else { none }
  }
}
