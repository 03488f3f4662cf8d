// Where the player is in the night, and the moves that take them on.
import random
import ./player
import ./rules/drums { Drum }
import ./rules/listening { Listening }
import ./rules/night { Level, Night }
import ./rules/outcome { Outcome }
import ./rules/secret { Secret }
import ./saved
import ./sound/speaker { Speaker }
import ./sound/web_audio

pub type Phase =
  | welcome
  | ready(level: Level, was_stopped: Bool)
  | playing(Listening)
  | review(number: Int, outcome: Outcome)
  | findings

pub var phase = Phase.welcome

// The round that's being played. No view can read this, and only `answer` lets it out.
var secret: Secret? = none

// No drum is muted during a round, so each one is heard before any of them skips.
tested claim if @phase is :playing(_) { player.muted.is_empty() }

// Stops the drums, and goes to the next screen unless a round is waiting for its answer.
fn enter(next: Phase) {
  catch_up()
  player.reset()
  change_phase(next)
}

fn change_phase(next: Phase) {
  // Once a round has been tapped or heard to its end, the only way out is to its answer.
  claim if old @phase is :playing(heard) and heard.can_answer() and next is not :review(_, _) {
    @phase is :playing(kept)
      and kept.tap_ms == heard.tap_ms
      and kept.can_answer()
      and (@secret is none) == (old @secret is none)
  }

  if edit @phase is :playing(listening) and listening.can_answer() and next is not :review(_, _) {
    listening.stop()
  } else {
    @secret = none
    @phase = next
  }
}

pub fn go_home() { enter(:welcome) }

pub fn go_on() {
  enter(
    if saved.night.level() is some(level) { :ready(level, was_stopped: false) } else { :findings }
  )
}

pub fn new_night() {
  saved.forget_night()
  go_on()
}

pub fn start_round() {
  // What's played is the round that was dealt, from its first beat to its last.
  claim before player.play(passage) {
    any Night.deal(_, _) returned some(dealt) {
      passage.piece == dealt.piece
        and passage.gap == some(dealt.gap)
        and passage.first == 1
        and passage.last == dealt.piece.beats
    }
  }

  if @phase is not :ready(_, _) { return }
  var rng = random.new(Random.below(1 << 48))
  round = saved.night.deal(edit rng) else panic("every level can be dealt")
  player.play(round.piece.whole(gap: round.gap))
  @phase = :playing(Listening(round.piece, player.now_ms else return))
  @secret = Secret(round)
}

// A round that can't be answered yet is thrown away, since its gap may have been heard.
pub fn stop_round() {
  if @phase is :playing(_) and saved.night.level() is some(level) {
    enter(:ready(level, was_stopped: true))
  }
}

pub fn tap() {
  catch_up()
  if edit @phase is :playing(listening) { listening.tap() }
}

pub fn answer(named: Drum?) {
  catch_up()
  :playing(listening) = @phase else return
  if not listening.can_answer() { return }
  outcome = @secret?.open(listening, named) else return
  saved.add_to_record(outcome)
  saved.add_to_night(outcome)
  review(saved.night.outcomes.size)
}

pub fn review(number: Int) {
  outcome = saved.night.outcomes.get(number - 1) else return
  enter(:review(number, outcome))
  player.play(outcome.round.close_up())
}

// This asks the speaker, so that a tap's time doesn't depend on the frame rate.
fn catch_up() {
  if edit @phase is :playing(listening) { listening.advance(Speaker.position_ms()) }
}

task follow_music {
  restart on player.now_ms

  catch_up()
}

// Nobody can tap in a hidden tab, so it would be unfair to let the round run out.
task stop_when_hidden {
  loop {
    await Window.wait_for(["visibilitychange"])
    if not Window.is_visible() { stop_round() }
  }
}

// Nor is it fair to pick a round up again after a silence, such as a phone call's.
task stop_when_suspended {
  run while @phase is :playing(_)

  await web_audio.until_suspended()
  stop_round()
}
