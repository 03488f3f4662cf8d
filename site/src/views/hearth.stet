// The stage, and beside it the words and buttons for this moment of the game.
import ../rules/drums { Drum }
import ../rules/weave { Piece }
import ./stage { Stage }

// `aside` goes under the stage, or on a phone under the words.
pub view Hearth(
  piece: Piece,
  is_dark: Bool = false,
  on.pick: Drum,
  aside: view() = view() {},
  children: view(),
) {
  <Frame>
    <Stage piece={piece} is_dark={is_dark} on.pick={on.pick(value)}/>
    <Panel>children()</Panel>
    aside()
  </Frame>
}

// The replay puts these together itself, since on a phone it moves them apart.
pub view Frame(children: view(), ...div) {<div class="hearth" ...>children()</div>}

pub view Panel(children: view(), ...div) {<div class="panel" ...>children()</div>}
