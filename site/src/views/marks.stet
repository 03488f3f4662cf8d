// What's laid over the beat chart's lanes.
import ../rules/round { Round, catch_ms }
import ../rules/weave { Piece }
import ./chart { across, width_of }

pub view Darkness(piece: Piece, from_ms: Int) {
  <div class="darkness" style.left="{across(piece, from_ms)}%">"The hole is somewhere in here"</div>
}

pub view TapMark(piece: Piece, ms: Int) {
  percent = across(piece, ms)

  // The label slides along its pole, so that it stays inside the chart at either end.
  <div class="tap" style.left="{percent}%">
    <span style.translate="{-percent}%">"Your tap"</span>
  </div>
}

// The stretch in which a tap catches the hole.
pub view CatchWindow(round: Round) {
  <div
    class="window"
    style.left="{across(round.piece, round.hole_ms())}%"
    style.width="{width_of(round.piece, catch_ms)}%"
  >
    <span>"Time to catch it"</span>
  </div>
}
