# The Drummer Who Skipped

A listening game. Drummers sit round a fire, and each keeps a prime count: the bass strikes every second beat, the conga every third, the block every fifth, the bell every seventh and the cymbal every eleventh. After a clean opening the fire dies down, and one of them leaves out one stroke. The page synthesizes all of its sound.

Tap when you hear the hole, and name the drum. The replay spreads the parts across a beat chart, where you can mute drums, and hear the hole as it was played or with the stroke put back.

A night is eleven rounds. Three are a warm-up. The other eight are pairs that play the same piece, once with the hole *exposed*, on a beat that no other drum shares, and once with it *buried* under other drums. At the end you see how many of each kind you missed, in how many pairs you missed only one, and how often luck alone would give such a split.

In the practice room you choose the circle, the pace and the kind of hole, can skip the opening, and play as many rounds as you like. A record shows how you've done on each drum.

| Key | Does |
|-|-|
| Space | Taps |
| 2, 3, 5, 7, and 1 for 11 | Names that drum, or tries it before a round |
| Escape | Stops the drums |
| Enter | Presses the button or the switch that has the focus |

## Running it

It's written in Stet, whose pages are experimental. It has only been tried in Chromium. You need Node 22.15 or later, and the tests need Chromium.

    stet run --watch                 # serves the page
    stet prove --thorough
    stet test --thorough --scripts
    slow/film_every_drummer.sh       # takes about a minute, so it isn't among those scripts
    stet release                     # writes the site to site/dist

## The rules

1. Apart from the single omission, each drummer strikes on exactly the multiples of their number. Beats count from 1, and four clicks lead in to the first that's played.
2. A stroke is only removed after that drum has been heard at least four times in that round. The opening lasts for four strokes of the circle's slowest drum, and if it's skipped they aren't counted. No drum can be muted during a round.
3. The picture never gives the gap away before the answer. A round's length and its opening don't depend on the gap, and a tap isn't judged until you answer.

The brief left these open:

- A tap catches the hole if it comes in the two seconds after it. Only your latest tap counts, and one in the opening is ignored.
- The tap and the name score separately, so you can guess a name without tapping once the drums stop.
- An answer stops the drums. If it comes before the hole it wins nothing.
- A drummer only swings, strikes or ripples, and a dot only lights, for a stroke of what's being played. The beads stop counting on its last beat. A muted drum still shows its strokes, and the charts keep all of their dots. In a round, nobody swings for a beat that could be the hole.
- A paired round that isn't caught is a miss only if the drums played on for the full two seconds after its hole. Otherwise it's left out of the comparison, and the findings and the table of rounds say so.
- The paired pieces are long enough that no tap at a fixed moment catches more than a quarter of either kind of hole.
- A round is dealt afresh if you stop it, press the title or hide the tab while it's playing and you haven't tapped. After a tap or the last beat, those only stop the drums. The round waits for your answer, and is judged as it stood.
- Sound that the browser suspends in a round, as for a phone call, is treated just as hiding the tab is. No more of that round plays when it comes back. Sound that's still waking as a round starts doesn't stop it.
- A reload deals any unanswered round afresh, since keeping it would mean saving its gap before it's told.
- "Start over" asks first, and says how many rounds will be lost. Declining, or Escape, keeps the night. "Play another night", on the findings, doesn't ask.
- Each tab keeps its own night through a reload. The browser keeps the totals of rounds and pairs from night to night. Totals that were saved without pairs stay in the bars.
- A pair counts once, when both its rounds count. If a tab is duplicated between the two, the totals take the pair from whichever copy answers first.
- The bars count rounds, and luck goes by pairs. It's the chance that a fair coin, tossed once for each pair in which only one hole was missed, falls at least as unevenly, either way. Halves round up, less than 1% is "under 1%", and an even split gets no figure.
- The headline goes by all of your nights. It names a kind only when luck, unrounded, is 5% or less. Otherwise it's "No clear difference yet", or "Too few holes were heard to compare" if no pair has ever counted.

### Practice

- The welcome and the findings offer "Practise". A night's replay offers "Practise this circle", which sets that round's drums, pace and kind of hole, and leaves both switches as they were. "Back to the night" leads to the night's next round, or to its findings.
- The circle is any two to five drums, seated in order of count, and all five can be tried. The pace is 160 to 400 ms a beat, in steps of 10, and is also shown in beats a minute, with halves rounded up. The hole is exposed, buried or either, for which a coin decides each round.
- The settings start as bass, conga and block, 320 ms, either, and both switches off. If any saved setting makes no sense, they all go back to those.
- A finger on the pace slider only sets the pace as it lifts. If the browser takes the touch over first, as it does to scroll, the pace stays as it was.
- A double click or a double tap that starts on something else, such as a button that leads into the room, changes no setting. On the slider, a second tap is one within half a second and 40 pixels of the first, that isn't dragged away.
- The browser keeps one set of settings for all its tabs. A round keeps those that it was dealt with, and its tab can't reach the settings or the night until it's answered or thrown away.
- A round's last beat is 18 times the slowest drum's count, and at least 90. In all else it follows a night's rules, and the three rules above. One that's thrown away leads back to the settings, or by the title to the welcome.
- The kind is settled first, then the drummer, then the beat, evenly among those allowed. Every choice of settings can be dealt, with any drummer of the circle as the skipper.
- Each drummer is as likely as any other, unless leaning is on. Then a drummer's chance is in proportion to (holes not caught + 1) / (rounds + 2), from their record for that kind. A night never leans.
- Practice never changes a night's rounds, its score, or the bars, pairs and headline of the findings. The night's score isn't shown in practice.

### Skipping the opening

- "Skip the opening" is one of the practice room's settings. Settings that were saved without it are kept, with it off. A night never skips its opening.
- With it on, the four clicks lead straight to the first beat after the opening, and no drum sounds before that. Beats keep their numbers, and the last beat is the same. The room says which will be played, as in "beats 21 to 90".
- Rule 2 still holds, so the hole comes after four of the skipper's strokes that were played. With bass, conga and block, the block strikes 25, 30, 35 and 40, and can't skip before 45. With only the bell and the cymbal, that leaves the cymbal one buried hole, on beat 154. The kind and the drummer are chosen as ever, and every choice of settings can still be dealt with any drummer.
- The fire is down from the first click. A tap in the clicks is ignored, and taps count from the first beat.
- Charts start at the first beat that's played. In the replay, "From the top" plays the clicks and then the beats that were heard. A drum can still be tried alone, in the room and in the replay.

### The record

- For each drum and each kind of hole, it has the rounds in which that drum skipped, how many of those you caught, and how many you named. It's shown beside the settings and with the findings.
- It takes practice rounds and a night's rounds, warm-ups included. It starts empty, and takes nothing from totals or a night that were saved before it.
- A round goes in once, when it's answered, under its own drum and kind, if you caught the hole or had its full two seconds. Otherwise none of it goes in, not even a right name, and its replay says so.
- The browser keeps it, and every tab adds to it. A saved record that makes no sense is read as empty.
- Clearing it asks first, and clears nothing else. A new night doesn't clear it.

### On a phone

- At 390 by 750, a replay shows who skipped, both verdicts and every lane without scrolling. The drummers move below the chart to make room.
- At that size, the practice room shows both switches and "Start the drums" without scrolling.
- On a phone that's on its side, as at 750 by 340, a replay opens with who skipped, both verdicts, every lane and the hole in view. The buttons and the drummers are below them.

## What's proved

The proofs cover a night's rounds and practice alike. A *piece* is a round's drums, pace and length, and its *hole*, or gap, is the stroke that's left out. Three limits apply to all of them:

- They're about the game's rules. That each control hands those rules the right drum, round, settings or totals, and that the page words and draws their answers rightly, is only tested.
- They stop at the list of sounds that's handed to the speaker, and take the speaker's clock on trust. That the list is heard, with no drum muted in a round, is only tested.
- They say nothing of code that crashes or hangs, and those about when the page takes a step rest on Stet's experimental model of a page.

**Rule 1, the strokes.**

- The counts are different primes.
- From a round's first beat to its last, the list has each drummer's strokes on exactly the multiples of their count, once each and on time, apart from the one hole.
- A round's list starts four beats before its first beat, and has only clicks until then. That there's a click on each of the four is only tested.
- Starting a round plays nothing but the round that was dealt, from start to end. That no later press replaces it, and that it's the round that is judged, are only tested.
- Replays keep to the counts too, and the replay of a hole never reaches back before the round's first beat. That a replay has the hole that you heard, and that "From the top" leaves out a skipped opening, are only tested.

**Rule 2, four strokes first.**

- The hole is a stroke that was due, and the list has four of that drummer's strokes before it. Those of a skipped opening don't count.

**Rule 3, the secret.** Only these parts are proved. That the picture never gives the hole away is only tested.

- A round's length and its opening are the same whichever hole is dealt.
- So is the part of a round that the drummers and the chart are given to act out.
- A hole is dealt only as a round starts. The `Secret` that holds it is opened only by an answer, after a tap or the last beat, and is forgotten when the answer is shown. Nothing proves that no other copy of the hole is kept.

**The strokes that are seen.**

- Each stroke that the drummers and the chart are given to act out is one of those being played. That they move and light for just those strokes is only tested.

**The judging.**

- A tap is kept exactly when it comes from the first beat after the opening to the last beat, and the drums haven't been stopped. It replaces the one before.
- That tap is a catch exactly when it's in the two seconds from the hole. Those two seconds never overlap the opening, or run past the end.
- A name is right exactly when it's the skipper's, and wasn't given before the hole. An answer before the hole wins nothing.
- Once a round has been tapped or has ended, moving to any screen but its answer keeps the round and its tap.
- A stopped round's clock stands still. That Escape, the title, a hidden tab and suspended sound each stop the round is only tested.
- A hole is buried exactly when another drum strikes on its beat.

**The pairs and the findings.**

- A warm-up has the kind of hole that it teaches, and the second round of a pair has the other kind from the first. That both play the same piece is only tested.
- A paired round counts exactly when you caught its hole or had the full two seconds. It then adds one catch or one miss to its own kind. A warm-up adds nothing.
- A pair is added when both its rounds count, unless its first round has already been used up, as by a duplicated tab. So no round is in two pairs. If just one hole was missed, the pair goes to that hole's kind.
- Luck is exactly the chance that a fair coin falls at least as unevenly as the split. Its rounding is only tested.
- The headline names a kind exactly when that chance is 5% or less, and it's the kind that was missed alone in more pairs. It says "too few" exactly when no pair has counted.

**Practice and the record.**

- A practice round has the chosen drums and pace, and an exposed or buried hole if you asked for one. Its last beat is 18 times the slowest count, and at least 90.
- If the opening is skipped, the round starts on the beat after the slowest drum's fourth stroke. Otherwise it starts on beat 1, as a night's rounds all do.
- Beats a minute are the nearest whole number, with halves rounded up.
- A round goes into the record, with its catch and its name, exactly when you caught its hole or had the full two seconds. It goes under its own drum and kind, and no other figure changes.

**Saving.** The proofs say when each step that saves may be taken. That it saves only what it should, that nothing else changes what's saved, and that an answer adds its round just once, are only tested.

- The step that adds to the record is only taken by an answer, with the round that it has judged.
- The step that adds to the night and its totals is only taken by an answer in a night's round. That a round started in practice is never taken for a night's is only tested.
- The step that saves the settings isn't taken during that tab's round.
- The step that drops the night only follows a yes, unless the findings are showing.
- The step that clears the record only follows a yes.

## What's only tested

The scripts in test/ run the built page in Chromium. All but real_sound.mjs and real_suspension.mjs send its Web Audio to a tape, which is an offline context whose clock they move.

- **That the list is what's heard.** taped_night.mjs records all eleven rounds of one night. Each drum has to be plain in both ears, and every sample has to match those voices on their multiples, apart from the gap that the answer names. taped_practice.mjs does the same for five drums at the slowest and the fastest pace, for a round that follows a muted replay, and for two that skip their opening, one of which it also plays from the top. It also suspends a practice round, and reloads one. real_sound.mjs plays one round in real time. The voices are tested for pitch order, clicks and clipping, but no person has listened to them yet.
- **Stopping and muting.** taped_controls.mjs records that a stopped or answered round plays no further, and that muted drums are back for the next round. Page tests check after each event that no drum is muted in a round.
- **Suspended sound.** taped_suspensions.mjs takes the sound away at each stage of a round, records that nothing plays when it comes back, and wakes it slowly. real_suspension.mjs suspends Chromium's own clock. No real phone call has been tried.
- **When a tap happened.** taped_taps.mjs taps on each side of both ends of the two seconds, with up to a quarter of a second of latency. It makes that latency up, and no real headphones have been tried. A tap is timed when the page handles it, so on a slow device it can be a frame late.
- **The picture's secrecy.** filmed_rounds.mjs films round 1 with each drummer as the skipper, and round 10 with each kind of gap, with and without taps. The whole document, its scrolling and its focus have to match, in every beat of a film without taps and after each tap in the others. filmed_drummers.mjs makes a short film of round 10 with each of the five drums as the skipper, which has frames at and beside each of the gaps, and every sixteen beats. filmed_practice.mjs makes full films of a duo and short ones of all five, with each drummer and each kind. filmed_without_opening.mjs does that for a trio and for all five, with the opening skipped. slow/film_every_drummer.sh makes full films of round 10's five. It doesn't compare pixels. real_sound.mjs sees that only the playhead changes from dusk until the gap has gone by.
- **The strokes that are seen.** Page tests press each kind of control that makes a sound, on each screen and with drawn settings, and compare the swings, ripples and lit dots with the speaker's list, at 20 frames a second. They watch a long passage only as it starts and ends.
- **The page.** Tests play whole nights against a fake speaker, find each gap from what it's handed, check rules 1 and 2 on that, and read back the chart, the verdicts and the totals. They also reload it, interrupt a round by Escape, the title and hiding the tab, work a round's controls by pointer and by key, and play in two tabs at once, and in a duplicated one.
- **Blind taps.** A test tries the best moments in each paired piece against every hole that can be dealt, and a sample of real deals has to match the chances that it supposes.
- **That every round of a night can be dealt, and that the deal is even.**
- **That every choice of settings can be dealt.** A test tries all 26 circles at all 25 paces, with each drummer and each kind, with and without the opening. Samples of real deals have to match the chances of leaning, and of not leaning.
- **The practice room and the record.** Page tests read back the settings and the record, interrupt practice rounds, practise between a pair's rounds and in two tabs at once, and open a night and totals that were saved before there was a record.
- **That the settings only change when they're chosen.** Page tests aim double clicks and double taps at each setting that comes up under a way into the room, in several windows. They also scroll from the slider, interrupt touches on it, and click, tap and drag it. The finger is Chromium's stand-in, and no pen has been tried.
- **Skipping the opening.** Page tests read back the clicks, the fire, the taps on each side of the first beat, the charts and the drummers' poses, and open settings that were saved before there was a switch.
- **The phone.** Page tests measure the replay in Chromium at 390 by 750, with its wordiest verdicts, and the practice room, with and without the notice of a stop. They measure the replay on its side too, from 568 by 320 to 956 by 440. No real phone has been tried.

At run time, a saved night is checked as it's read, and is ignored if a round has the wrong piece, or its gap or its tap breaks the rules. The saved settings and the record are checked as they're read too.

## The code

In site/src, rules/ has the rules, with no vars or views. sound/ has the voices and the speaker. game.stet, player.stet, keys.stet, taps.stet and saved.stet have the state, and views/ draws it.

It uses Stet's look, icons, shortcuts, dialog and data_table. The beat chart doesn't use zoomable, since it moves along one axis to follow the playhead, and its labels stay put. The pace doesn't use range_slider, which has two thumbs. Notices aren't toasts, since they should stay until the next round starts.
