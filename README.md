# The Drummer Who Skipped

A listening game. Drummers sit round a fire, and each keeps a prime count: the bass strikes every second beat, the conga every third, the block every fifth, the bell every seventh and the cymbal every eleventh. After a clean opening the fire dies down, and one of them leaves out one stroke. The page synthesizes all of its sound.

Tap when you hear the hole, and name the drum. The replay spreads the parts across a beat chart, where you can mute drums, and hear the hole as it was played or with the stroke put back.

A night is eleven rounds. Three are a warm-up. The other eight are pairs that play the same piece, once with the hole *exposed*, on a beat that no other drum shares, and once with it *buried* under other drums. At the end you see which kind you missed more, and how often luck alone would give such a split.

| Key | Does |
|-|-|
| Space | Taps |
| 2, 3, 5, 7, and 1 for 11 | Names that drum, or tries it before a round |
| Escape | Stops the drums |

## Running it

It's written in Stet, whose pages are experimental. It has only been tried in Chromium. You need Node 22.15 or later, and the tests need Chromium.

    stet run --watch                 # serves the page
    stet prove --thorough
    stet test --thorough --scripts
    stet release                     # writes the site to site/dist

## The rules

1. Apart from the single omission, each drummer strikes on exactly the multiples of their number. Beats count from 1, after four clicks.
2. A stroke is only removed after that drum has been heard at least four times. The opening lasts for four strokes of the circle's slowest drum, and no drum can be muted during a round.
3. The picture never gives the gap away before the answer. A round's length and its opening don't depend on the gap, and a tap isn't judged until you answer.

The brief left these open:

- A tap catches the hole if it comes in the two seconds after it. Only your latest tap counts, and one in the opening is ignored.
- The tap and the name score separately, so you can guess a name without tapping once the drums stop.
- An answer stops the drums. If it comes before the hole it wins nothing, and that round is left out of the comparison.
- A round is dealt afresh if you stop it, reload, or hide the tab while it's playing and you haven't tapped.
- Each tab keeps its own night through a reload. The browser keeps the totals of exposed and buried holes from night to night.

## What's proved

These hold for every piece, wherever the code returns.

- The counts are different primes.
- A drummer's part has exactly the multiples of their count, once each, apart from the gap.
- No stroke in the list for the speaker is off its drummer's count, or is the skipped one. That the list loses no other stroke is only tested.
- Every round's gap is a stroke that was due, and that drummer's part has four strokes before it.
- A gap is called buried exactly when another drum's part has that beat.
- A tap is judged a catch exactly when it's in the two seconds from the gap, and all of that time is after the opening and before the end. No tap is kept from the opening. Taking the tap and timing it are only tested.
- A name is judged right exactly when it's the skipper's, and wasn't given before the gap.

## What's only tested

- **The picture's secrecy.** The gap is in a private var of game.stet, and a round is drawn from a `Listening`, which doesn't hold it. Page tests compare the words and the drummers' poses across a gap, and between rounds with different gaps.
- **The page.** Tests play a whole night against a fake speaker, find each gap from what it's handed, check rules 1 and 2 on that, and read back the chart, the verdicts and the totals.
- **The dealing, the pairs and the figure for luck.**
- **The sound.** test/real_sound.mjs plays a round in real time through Web Audio. The voices are tested for pitch order, clicks and clipping, but no person has listened to them yet.

## The code

In site/src, rules/ has the rules, with no vars or views. sound/ has the voices and the speaker. game.stet, player.stet, keys.stet and saved.stet have the state, and views/ draws it.

It uses Stet's look, icons, shortcuts and data_table. The beat chart doesn't use zoomable, since it moves along one axis to follow the playhead, and its labels stay put. Notices aren't toasts, since they should stay until the next round starts.
