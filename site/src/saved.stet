// What outlasts a reload. Each tab has its own night, and they all add to the same totals and the
// same record. They share the practice room's settings too.
//
// Three old names stay in what's saved, so that it still opens. The totals are under "evidence", a
// round's hole is under "gap", and the settings' choice of kind is under "hole".
import storage
import ./rules/experiment { Totals }
import ./rules/night { Night }
import ./rules/outcome { Outcome }
import ./rules/practice { Settings, first_settings }
import ./rules/record { Record }

live night_slot = storage.slot("night", Night {}, from_text: Night.from_saved, area: :session)
live totals_slot = storage.slot("evidence", Totals {})
live record_slot = storage.slot("record", Record {})
live settings_slot = storage.slot("settings", first_settings)

pub live night = @night_slot.value
pub live totals = @totals_slot.value
pub live record = @record_slot.value
pub live settings: Settings = @settings_slot.value

pub fn add_to_night_and_totals(outcome: Outcome) {
  level = @night.level() else return
  previous: Outcome? = copy @night.outcomes.last()
  @night_slot.set(Night { outcomes: @night.outcomes + [outcome] })
  @totals_slot.change(it => it.add(level, outcome, previous))
}

pub fn forget_night() { @night_slot.set(Night {}) }

pub fn add_to_record(outcome: Outcome) { @record_slot.change(it => it.add(outcome)) }

pub fn clear_record() { @record_slot.set(Record {}) }

pub fn set_settings(next: Settings) { @settings_slot.set(next) }
