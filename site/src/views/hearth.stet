// The stage, and beside it the words and buttons for this moment of the game.
import ../rules/drums { Drum }
import ../rules/weave { Piece }
import ./stage { Stage }

// `aside` goes under the stage, or on a phone under the words. With `words_first`, a phone has
// the stage at the foot of the page.
pub view Hearth(
  piece: Piece,
  skipper: Drum? = none,
  is_dark: Bool = false,
  words_first: Bool = false,
  on.pick: Drum,
  aside: view() = view() {},
  children: view(),
) {
  <div class="hearth" class.words-first={words_first}>
    <Stage piece={piece} skipper={skipper} is_dark={is_dark} on.pick={on.pick(value)}/>
    <div class="panel">children()</div>
    aside()
  </div>
}
