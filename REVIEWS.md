# Reviews

## 2027-01-08, of 747d77f

One small bug. I found no break of SPEC.md's three rules, and no wrong verdict or total.

### Bug: a double click into the practice room changes the saved pace

- **Input.** In a window of 1280 by 800, with nothing saved, press "Play", then play and answer round 1. Double-click the middle of "Practise this circle".
- **Right answer.** The room has that round's pace, 320 ms. README.md says that the button "sets that round's drums, pace and kind of hole", and the player never chose another.
- **What it did.** The room says "340 ms a beat", and saves that.

Other ways into the room lose the player's own pace in the same way, if the button is where the slider will be. A double click on a practice replay's "Settings" turned 300 ms into 360, and one on the "Practise" of a welcome that offers "Carry on" turned 340 into 290, which outlasted a reload. It also happens at 1920 by 1000, and with a double tap at 768 by 1024. I didn't see it at 390 by 750, or on any control but the pace. A page test that uses `resize` and `double_click` shows it under `stet test --browser`.

### For the owner to decide

README.md gives each of these as a rule, so they aren't counted as bugs.

- **One setting can be won without listening.** With bell and cymbal, buried, and the opening skipped, 200 deals gave the cymbal's beat 154 98 times, the bell's 154 40 times and the bell's 77 62 times. So a tap at beat 154 catches about three holes in four, and every one of the cymbal's. They go into the record, which steers leaning.
- **A miss can be thrown away.** Let the hole and its two seconds pass without a tap, and press Escape or the title, or hide the tab, before the last beat. The round doesn't count, so a player who restarts whenever they've heard nothing is never charged with a miss.
- **A reload loses a round that was tapped and not yet answered,** and says nothing about it.

### What I tried

All of it was on the built page in Chromium. I found each hole from the sounds that were scheduled, and mostly moved the audio clock by hand. Nobody listened, and no real phone or other browser was used.

- 208 practice rounds, over all 26 circles, both kinds, with and without the opening, at paces from 160 to 400 ms, and with 0 or 250 ms of latency. Taps fell on each side of the first beat that takes one, the hole and its two seconds. The strokes, four strokes first, the verdicts, the chart, "From the top" and the record all matched a separate model.
- Four whole nights, with their pairs, luck and headline, and sorting the table of rounds. Windows from 320 by 568 to 1366 by 650.
- Escape, the title, a hidden tab and suspended sound, each in the clicks, after a miss, after a tap and after the last beat. Also the Back button, held keys, and double presses on the buttons that lead into and out of practice and its rounds.
- Two tabs practising at once, changing the settings and clearing the record under each other. Damaged saves, and storage that's refused.
- Five drums at 160 ms in real time, with the processor up to six times slower. No sound was scheduled late, and each tap was a catch.
