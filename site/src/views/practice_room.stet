// The practice room, where the settings are chosen with the record beside them.
import icons { Icon }
import ../game
import ../player
import ../rules/round { opening }
import ../saved
import ./hearth { Hearth }
import ./opening_chart { OpeningChart }
import ./record_tables { RecordTables }
import ./settings_form { SettingsForm }
import ./stopped_notice { StoppedNotice }

pub view PracticeRoom(was_stopped: Bool) {
  live piece = saved.settings.piece()

  <Hearth piece={@piece} on.pick={player.audition(@piece, value)}>
    view aside() { <RecordTables/> }
    <div class="room">
      <p class="eyebrow">
        if @piece.has_opening() {
          "Practice · {@piece.beats} beats, with an opening of {opening(@piece)}"
        } else {
          "Practice · beats {@piece.first_beat} to {@piece.beats}"
        }
      </p>
      <h2>"Your own circle"</h2>
      if was_stopped { <StoppedNotice/> }
      <SettingsForm settings={saved.settings}/>
      <button class="primary" autofocus on.click={game.start_round()}>
        <Icon name={icons.play}/>"Start the drums"
      </button>
      <button on.click={game.go_on()}>"Back to the night"</button>
    </div>
  </Hearth>
  <OpeningChart piece={@piece} now_ms={none} tap_ms={none}/>
}
