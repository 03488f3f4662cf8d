// What outlasts a reload. Each tab has its own night, and they all add to one body of evidence.
import storage
import ./rules/experiment { Evidence }
import ./rules/night { Night }
import ./rules/outcome { Outcome }

live night_slot = storage.slot("night", Night {}, from_text: Night.from_saved, area: :session)
live evidence_slot = storage.slot("evidence", Evidence {})

pub live night = @night_slot.value
pub live evidence = @evidence_slot.value

pub fn record(outcome: Outcome) {
  level = @night.level() else return
  previous: Outcome? = copy @night.outcomes.last()
  @night_slot.set(Night { outcomes: @night.outcomes + [outcome] })
  @evidence_slot.change(it => it.add(level, outcome, previous))
}

pub fn forget_night() { @night_slot.set(Night {}) }
