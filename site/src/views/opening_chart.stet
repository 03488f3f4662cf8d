// The chart of a round that hasn't been answered. It has the opening's strokes, and then the dark.
import ../rules/listening { dusk_ms }
import ../rules/round { opening }
import ../rules/weave { Passage, Piece }
import ./chart { Chart }
import ./loom { Loom }
import ./marks { Darkness, TapMark }

pub view OpeningChart(piece: Piece, now_ms: Int?, tap_ms: Int?) {
  live clean_opening = Passage { ..piece.whole(), last: opening(piece) }

  <Loom
    title={
      if piece.has_opening() {
        "A clean opening, and then the dark"
      } else {
        "Straight into the dark"
      }
    }
  >
    <Chart charted={@clean_opening} now_ms={now_ms} is_spread={false}>
      <Darkness piece={piece} from_ms={dusk_ms(piece)}/>
      if tap_ms is some(ms) { <TapMark piece={piece} ms={ms}/> }
    </Chart>
  </Loom>
}
