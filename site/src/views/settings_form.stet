// The practice room's settings, each of which is saved as it's changed.
import ../game
import ../player
import ../rules/drums { Drum }
import ../rules/practice { Settings, kind_choices }
import ./drum_buttons { DrumButtons }
import ./pace_slider { PaceSlider }
import ./switch { Switch }

pub view SettingsForm(settings: Settings) {
  <fieldset>
    <legend>"Try any drum, and tick two or more"</legend>
    <DrumButtons
      circle={Drum.all}
      verb="Hear"
      on.pick={player.audition(settings.piece_with(value), value)}
    />
    <div class="choices">
      for drum in Drum.all {
        <label class="seat">
          <input
            type="checkbox"
            aria-label="Seat {drum.title}"
            checked={settings.circle.has(drum)}
            disabled={settings.toggled(drum) is none}
            on.change={if settings.toggled(drum) is some(next) { game.choose(next) }}
          />
        </label>
      }
    </div>
  </fieldset>
  <PaceSlider settings={settings}/>
  <fieldset>
    <legend>"The hole"</legend>
    <div class="choices">
      for i, kind_choice in kind_choices key i {
        <label>
          <input
            type="radio"
            name="kind"
            checked={settings.kind_choice == kind_choice}
            on.change={game.choose(Settings { ..settings, kind_choice })}
          />
          {kind_choice.title()}
        </label>
      }
    </div>
  </fieldset>
  <Switch
    title="Lean on my weak drums"
    is_on={settings.is_leaning}
    on.flip={game.choose(Settings { ..settings, is_leaning: value })}
  />
  <Switch
    title="Skip the opening"
    is_on={settings.skips_opening}
    on.flip={game.choose(Settings { ..settings, skips_opening: value })}
  />
}
