// Where the player is in the night or in practice, and the moves that take them on.
import random
import ./player
import ./rules/drums { Drum }
import ./rules/listening { Listening }
import ./rules/night { Level, Night }
import ./rules/outcome { Outcome }
import ./rules/practice { Settings }
import ./rules/round { Round, before_any_hole }
import ./rules/secret { Secret }
import ./rules/weave { Passage }
import ./saved
import ./sound/speaker { Speaker }
import ./sound/web_audio

// A round is either one of the night's, or practice.
pub type Occasion = night(number: Int) | practice

pub type Phase =
  | welcome
  | ready(level: Level, was_stopped: Bool)
  | practice_room(was_stopped: Bool)
  | playing(Listening, Occasion)
  | review(Occasion, Outcome)
  | findings

pub var phase = Phase.welcome

pub live is_practising =
  @phase is :practice_room(_) | :playing(_, :practice) | :review(:practice, _)

// The round that's being played. No view can read this, and only `answer` lets it out.
var secret: Secret? = none

// No drum is muted during a round, so each one is heard before any of them skips.
tested claim if @phase is :playing(_, _) { player.muted.is_empty() }

// Stops the drums, and goes to the next screen unless a round is waiting for its answer.
fn enter(next: Phase) {
  catch_up()
  player.reset()
  change_phase(next)
}

fn change_phase(next: Phase) {
  // Once a round has been tapped or heard to its end, the only way out is to its answer.
  claim if old @phase is :playing(heard, occasion)
      and heard.can_answer()
      and next is not :review(_, _) {
    @phase is :playing(kept, kept_occasion)
      and kept_occasion == occasion
      and kept.tap_ms == heard.tap_ms
      and kept.can_answer()
      and (@secret is none) == (old @secret is none)
  }

  // A round whose answer is shown is gone, so it can't be answered again.
  claim if next is :review(_, _) { @secret is none }

  if edit @phase is :playing(listening, _)
      and listening.can_answer()
      and next is not :review(_, _) {
    listening.stop()
  } else {
    @secret = none
    @phase = next
  }
}

pub fn go_home() { enter(:welcome) }

pub fn go_on() {
  enter(
    if saved.night.level() is some(level) { :ready(level, was_stopped: false) } else { :findings }
  )
}

pub fn new_night() {
  saved.forget_night()
  go_on()
}

// Only a night whose findings are showing may go without a question.
pub fn play_another_night() {
  if @phase is :findings { new_night() }
}

pub fn practise() { enter(:practice_room(was_stopped: false)) }

pub fn practise_circle_of(round: Round) {
  choose(saved.settings.matching(round))
  practise()
}

pub fn choose(settings: Settings) {
  // The settings can't change until a round is answered or thrown away.
  claim if old @phase is :playing(_, _) { saved.set_settings never called }

  if @phase is not :playing(_, _) { saved.set_settings(settings) }
}

spec fn is_all_of(passage: Passage, round: Round) -> Bool {
  passage.piece == round.piece
    and passage.hole == some(round.hole)
    and passage.first == round.piece.first_beat
    and passage.last == round.piece.beats
}

pub fn start_round() {
  // What's played is the round that was dealt, from its first beat to its last.
  claim before player.play_acting(passage, _) {
    any Night.deal(_, _) returned some(dealt) { is_all_of(passage, dealt) }
      or any Settings.deal(_, _, _) returned some(dealt) { is_all_of(passage, dealt) }
  }

  // The drummers act out only a part that doesn't depend on the hole.
  claim before player.play_acting(passage, to_act) { to_act == before_any_hole(passage.piece) }

  occasion: Occasion = match @phase {
    :ready(_, _) => :night(saved.night.outcomes.size + 1)
    :practice_room(_) | :review(:practice, _) => :practice
    else => return
  }

  var rng = random.new(Random.below(1 << 48))
  round = match occasion {
    :night(_) => saved.night.deal(edit rng) else panic("every level can be dealt")
    :practice => saved.settings.deal(saved.record, edit rng) else panic("any settings can be dealt")
  }

  // A replay leads straight to another practice round, and its drums may have been muted.
  player.reset()
  player.play_acting(round.piece.whole(hole: round.hole), before_any_hole(round.piece))
  @phase = :playing(Listening(round.piece, player.now_ms else return), occasion)
  @secret = Secret(round)
}

// A round that can't be answered yet is thrown away, since its hole may have been heard.
pub fn stop_round() {
  :playing(_, occasion) = @phase else return
  if occasion == :practice {
    enter(:practice_room(was_stopped: true))
  } else if saved.night.level() is some(level) {
    enter(:ready(level, was_stopped: true))
  }
}

pub fn tap() {
  catch_up()
  if edit @phase is :playing(listening, _) { listening.tap() }
}

pub fn answer(named: Drum?) {
  catch_up()
  :playing(listening, occasion) = @phase else return
  if not listening.can_answer() { return }
  outcome = @secret?.open(listening, named) else return
  if occasion is :night(_) { saved.add_to_night_and_totals(outcome) }
  saved.add_to_record(outcome)
  replay(occasion, outcome)
}

pub fn review(number: Int) {
  outcome = saved.night.outcomes.get(number - 1) else return
  replay(:night(number), outcome)
}

fn replay(occasion: Occasion, outcome: Outcome) {
  enter(:review(occasion, outcome))
  player.play(outcome.round.close_up())
}

// This asks the speaker, so that a tap's time doesn't depend on the frame rate.
fn catch_up() {
  if edit @phase is :playing(listening, _) { listening.advance(Speaker.position_ms()) }
}

task follow_music {
  restart on player.now_ms

  catch_up()
}

// Nobody can tap in a hidden tab, so it would be unfair to let the round run out.
task stop_when_hidden {
  loop {
    await Window.wait_for(["visibilitychange"])
    if not Window.is_visible() { stop_round() }
  }
}

// Nor is it fair to pick a round up again after a silence, such as a phone call's.
task stop_when_suspended {
  run while @phase is :playing(_, _)

  await web_audio.until_suspended()
  stop_round()
}
