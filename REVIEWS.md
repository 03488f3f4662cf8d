# Reviews

## 2027-01-08, of 747d77f

One small bug. I found no break of SPEC.md's three rules, and no wrong verdict or total.

### Bug: a double click into the practice room changes the saved pace

- **Input.** In a window of 1280 by 800, with nothing saved, press "Play", then play and answer round 1. Double-click the middle of "Practise this circle".
- **Right answer.** The room has that round's pace, 320 ms. README.md says that the button "sets that round's drums, pace and kind of hole", and the player never chose another.
- **What it did.** The room says "340 ms a beat", and saves that.

Other ways into the room lose the player's own pace in the same way, if the button is where the slider will be. A double click on a practice replay's "Settings" turned 300 ms into 360, and one on the "Practise" of a welcome that offers "Carry on" turned 340 into 290, which outlasted a reload. It also happens at 1920 by 1000, and with a double tap at 768 by 1024. I didn't see it at 390 by 750, or on any control but the pace. A page test that uses `resize` and `double_click` shows it under `stet test --browser`.

### For the owner to decide

README.md gives each of these as a rule, so they aren't counted as bugs.

- **One setting can be won without listening.** With bell and cymbal, buried, and the opening skipped, 200 deals gave the cymbal's beat 154 98 times, the bell's 154 40 times and the bell's 77 62 times. So a tap at beat 154 catches about three holes in four, and every one of the cymbal's. They go into the record, which steers leaning.
- **A miss can be thrown away.** Let the hole and its two seconds pass without a tap, and press Escape or the title, or hide the tab, before the last beat. The round doesn't count, so a player who restarts whenever they've heard nothing is never charged with a miss.
- **A reload loses a round that was tapped and not yet answered,** and says nothing about it.

### What I tried

All of it was on the built page in Chromium. I found each hole from the sounds that were scheduled, and mostly moved the audio clock by hand. Nobody listened, and no real phone or other browser was used.

- 208 practice rounds, over all 26 circles, both kinds, with and without the opening, at paces from 160 to 400 ms, and with 0 or 250 ms of latency. Taps fell on each side of the first beat that takes one, the hole and its two seconds. The strokes, four strokes first, the verdicts, the chart, "From the top" and the record all matched a separate model.
- Four whole nights, with their pairs, luck and headline, and sorting the table of rounds. Windows from 320 by 568 to 1366 by 650.
- Escape, the title, a hidden tab and suspended sound, each in the clicks, after a miss, after a tap and after the last beat. Also the Back button, held keys, and double presses on the buttons that lead into and out of practice and its rounds.
- Two tabs practising at once, changing the settings and clearing the record under each other. Damaged saves, and storage that's refused.
- Five drums at 160 ms in real time, with the processor up to six times slower. No sound was scheduled late, and each tap was a catch.

## 2027-01-08, of 51b5f2f

A second look at the same code, so the findings above still stand. One more small bug, which is in the picture. I found no fault in the sound, no hole given away, and no wrong verdict or total.

### Bug: drummers are seen to strike when they make no sound

- **Input 1.** With nothing saved, press "Play", and then the button for the bass under "Try each drum, so that you'll know its voice".
- **Right answer.** Only the bass drummer strikes. README.md says that a drum is "tried alone", and this is where a player learns whose voice is whose.
- **What it did.** The bass sounds, and 320 ms later the conga's drummer strikes too, with a ripple, in silence. It's worse in the practice room. With bass, conga and block at 160 ms, trying the cymbal plays one cymbal stroke, and shows strokes by the bass, the block and the conga.

- **Input 2.** In the replay of a round 2 in which the conga skipped beat 33, press "Mended".
- **Right answer.** Every stroke that's shown being played is heard. README.md says that this is the hole "with the stroke put back", and a stroke that's due and silent is just what the player is listening for.
- **What it did.** The sound ends on beat 39. The playhead goes on to beat 40, where the bass's and the block's dots light up for about 80 ms and both drummers strike, in silence. With the same circle at 160 ms and the block's beat 70 skipped, the sound ends on beat 76, and the bass and the conga are seen to strike 78.

### For the owner to decide

- **The headline's 5% holds for one look, and it's shown after every night.** Take a player who misses half of the holes, whatever their kind. By README.md's rule, the chance that they've been told at least once that a kind is easier to miss is 8% after 10 nights, 13% after 20 and 20% after 50. I worked those out exactly, and didn't play them.
- **Scrolling on a phone can change the saved pace.** At 390 by 750, a swipe straight up that starts on the slider scrolled the room, and turned 320 ms into 210, which outlasted a reload. A bare slider does the same in Chromium, but this one runs across the room where a thumb would scroll.
- **"Start over" doesn't ask.** It's beside "Carry on", and one press drops the night's rounds and their replays for good. The totals and the record are kept.
- **A phone on its side hides the verdicts.** At 750 by 340, a replay opens with who skipped on the bottom edge. Both verdicts and the chart are below it while the hole plays.

### What I tried

All of it was on the released page in Chromium, mostly with the audio clock moved by hand. Both inputs of the bug were also run in real time, the second from a saved night that I gave that hole. Nobody listened, and no real phone or other browser was used.

- About 5,300 random steps, of clicks, touches, keys, waits and reloads, which answered 234 rounds. The taps, the verdicts and the record's sums matched a separate model, and nothing crashed.
- Rule 3 in pixels, which the tests don't compare. Eight deals of bell and cymbal, with reduced motion, gave the same picture on each of the 24 beats from 70 to 180 that have a stroke.
- Saves made by playing three older builds. The totals were kept, and so was a half-played pair. The oldest build's night was dropped, as README.md says of one with the wrong pieces.
- Leaning, over 600 deals from a lopsided record. Luck and the headline on each side of 5%, and with 10,200 pairs, which took under a second.
- A page brought back from the browser's back-and-forward cache after another tab had played and changed the settings.
- Double presses on the findings, the table of rounds and the dialog, at four sizes. Escape in the dialog. Drum keys with Shift, Ctrl and Alt, from the number pad, and with each kind of setting in focus. Forced colors, and a round under Chromium's usual rule for starting sound.
