# The Drummer Who Skipped

This is a listening game for people who love rhythm. It's a web page that synthesizes all of its own sound.

A *circle* of drummers sits round a fire, and each keeps a prime *count*. The bass strikes every second beat, the conga every third, the block every fifth, the bell every seventh and the cymbal every eleventh. A *round* starts with an *opening*, in which nobody slips. Then the fire dies down, and one drummer, the *skipper*, leaves out one stroke. That's the *hole*, and the game *deals* it at random. You *tap* when you hear it, and a tap in the next two seconds *catches* it. Then you *answer*, by naming a drum or giving up. The *replay* gives a verdict on your tap and your name, and spreads the strokes across a chart. There you can mute drums, and hear the hole as it was or with the stroke put back.

The game also asks which *kind* of hole is easier to miss. An *exposed* hole is on a beat that no other drum shares, and a *buried* one is under other drums. A *night* is eleven rounds. Three are *warm-ups*, and the other eight are *pairs*. A pair plays the same *piece*, which means the same circle, pace and length, once with each kind of hole. The night ends with its *findings*, which show how many of each kind you missed, tonight and in the *totals* of all your nights. A round only *counts* if you caught its hole or had its full two seconds. The findings also give *luck*, which is the chance that a fair coin, tossed once for each pair in which just one hole was missed, falls at least as unevenly as those pairs did, either way.

In the *practice room* you choose the circle, the pace and the kind, can skip the opening, and play as many rounds as you like. Your *record* shows how you've done on each drum.

## Running it

The game is written in Stet, whose pages are experimental, and it has only been tried in Chromium. You need Stet, and Node 22.15 or later. Run this from the top of the project:

    stet run

1. Open the address that it prints, http://127.0.0.1:8080, and turn your sound on.
2. Press "Play", and then "Start the drums". You'll hear four clicks, and then the bass and the conga.
3. After about five seconds the fire dies down. This first time, just listen.
4. When the drums stop, about nine seconds later, press "I can't tell who".

The replay then shows this. Your second line will have its own drum and beat.

    Round 1 · Exposed stroke
    The bass skipped beat 34
    No other drum was due on that beat, so the hole was out in the open.
    It slipped by without a tap.
    You didn't name a drum.

To win the next round, tap as you hear the hole, and then name the drum. You can use the buttons or these keys.

| Key | What it does |
|-|-|
| Space | It taps. |
| 2, 3, 5, 7, and 1 for 11 | It names that drum, or plays it alone before a round. |
| Escape | It stops the drums. |
| Enter | It presses the button or the switch that has the focus. |

These commands check the game and publish it. The tests need Chromium.

    stet prove --thorough
    stet test --thorough --scripts
    slow/film_every_drummer.sh       # is a test that's too slow to be among those scripts
    stet release                     # writes the site to site/dist

## What's proved, and what's only tested

A proof holds for every input, and a test only for those that it tries. The proofs cover a night and practice alike, and they all have three limits.

- They're about the game's rules. It's only tested that each control hands those rules the right drum, round, settings or totals, and that the page words and draws their results rightly.
- They stop at the *list* of timed sounds that's handed to the speaker, and they take the speaker's clock on trust.
- They say nothing of code that crashes or hangs, and those about when the page takes a step rest on Stet's experimental model of a page.

Most tests of the page give it a fake speaker, and find each hole from its list. Those of the sound itself run in Chromium, and record a *tape* whose clock they move. Only two run in real time. No person has listened to the drums yet, and no real phone, phone call, headphones or pen has been tried.

### Each drummer keeps their count

It's proved that the counts are different primes. It's also proved that a round's list has each drummer's strokes on exactly the multiples of their count, once each and on time, apart from the hole. The list starts four beats early, and has only clicks until the first beat. Starting a round plays nothing but the round that was dealt, from start to end. Replays keep to the counts too, and the replay of a hole never reaches back before the round's first beat.

It's only tested that the list is what's heard. Every sample has to match, in both ears, on tapes of one whole night and of some practice rounds, which include the slowest and the fastest pace and a skipped opening. The drums' voices are tested for their order of pitch, for clicks and for clipping. It's also only tested that each of the four clicks is there, that no later press replaces a round, that the round you heard is the one that's judged and replayed, and that a replay from the top leaves out an opening that was skipped.

### Four strokes come first

It's proved that the hole is a stroke that was due, and that the list has four of the skipper's strokes before it. It's only tested that no drum is muted in a round.

### The picture keeps the secret

Only parts of this are proved. A round's length, its opening, and the strokes that the drummers and the chart are given to act out are the same whichever hole is dealt. A hole is only dealt as a round starts. It's then sealed until an answer, which has to follow a tap or the last beat, and it's forgotten when the answer is shown. Nothing proves that no other copy of it is kept.

That the picture never gives the hole away is only tested. The tests film rounds 1 and 10 and some practice rounds, which between them have each skipper and each kind. Whatever the hole, the whole document, its scrolling and its focus have to match. They don't compare pixels. A full film has a frame on every beat, or after each tap if it has taps. Some films of all five drummers are short, with frames at and beside the holes and on every sixteenth beat. One round is watched in real time, where only the *playhead*, which is the line that crosses the chart, may change from the end of the opening until the hole has gone by.

### A stroke is only seen if it's played

It's proved that each stroke that the drummers and the chart are given to act out is one of those being played. It's only tested that they move and light for just those, on each screen and at 20 frames a second. A long stretch is only watched as it starts and ends.

### Taps and names are judged fairly

It's proved that a tap is kept exactly when it comes from the first beat after the opening to the last beat, and the drums haven't been stopped. It replaces the one before. That tap is a catch exactly when it's in the two seconds from the hole, and those never overlap the opening or run past the end. A name is right exactly when it's the skipper's and wasn't given before the hole, so an answer before the hole wins nothing.

It's only tested that a tap is timed from when the hole reaches your ear, with a made-up delay of up to a quarter of a second. A tap is timed when the page handles it, so on a slow device it can be a frame late.

### An interruption loses no tap

It's proved that once a round has been tapped or has ended, moving to any screen but its answer keeps the round and its tap, and that a stopped round's clock stands still.

It's only tested that Escape, the page's title, a hidden tab and sound that the browser suspends each stop a round, and that a stopped or answered round plays no further.

### The deal is what was asked for

It's proved that a hole is buried exactly when another drum strikes on its beat. A warm-up has the kind that it teaches, and a pair has one of each. A practice round has the circle, pace and kind that you chose, and the last beat that the rules below give it. It starts just after the opening if you skip that, and otherwise on beat 1, as a night's rounds all do. The pace in beats a minute is the nearest whole number, with halves rounded up.

It's only tested that a pair's rounds play the same piece, and that every round of a night and every choice of settings can be dealt, for which all 26 circles are tried at all 25 paces. Samples of real deals have to match the chances that the rules give. The best fixed moments for a tap are tried against every hole of each paired piece.

### The findings and the record add up

It's proved that a round goes into the record exactly when it counts, under its own drum and kind, and that no other figure there changes. A paired round adds one catch or one miss to its kind's total exactly when it counts, and a warm-up adds nothing. A pair is added when both its rounds count, unless its first round has been used up, so no round is in two pairs. If just one of its holes was missed, the pair goes to that hole's kind.

It's also proved that luck is worked out exactly. The findings' headline names a kind exactly when luck is 5% or less, and it's the kind that more pairs went to. It says "too few" exactly when no pair has counted. The rounding of luck is only tested.

### Saving happens when it should

It's proved that only an answer adds to the record, with the round that it has judged, and that only an answer in a night's round adds to the night and the totals. The settings aren't saved during that tab's round. The record is only cleared after a yes, and a night is only dropped after a yes or from its findings.

It's only tested that each of those steps saves just what it should, that nothing else changes what's saved, that an answer adds its round just once, and that a practice round is never taken for a night's. The tests reload, play in two tabs at once and in a duplicated one, and open what older versions saved. A saved night, the settings and the record are also checked each time they're read.

### The controls and the layout work

None of this is proved. The tests work a round's controls by pointer and by key. They aim *double presses*, by mouse and by finger, at each setting that comes up under a way into the practice room, in several windows, and they scroll from the pace's slider, interrupt touches on it and drag it. Their finger is Chromium's stand-in. They measure the wordiest replays and the practice room at 390 by 750, and the replay from 568 by 320 to 956 by 440.

## The rules

The first three are from SPEC.md, and the rest settle what it left open. What a catch is, when a round counts and what luck is are given at the top of this page.

1. Apart from the hole, each drummer strikes on exactly the multiples of their count. Beats are numbered from 1, and four clicks lead in to the first that's played.
2. A stroke is only removed after that drum has been heard at least four times in that round. The opening lasts for four strokes of the circle's slowest drum. No drum can be muted during a round.
3. The picture never gives the hole away before the answer. A round's length and its opening don't depend on the hole, nobody swings for a beat that could be the hole, and a tap isn't judged until you answer.

### A round

- Only your latest tap is judged, and one in the clicks or the opening is ignored.
- The tap and the name score separately, so you can guess a name without tapping once the drums stop.
- An answer stops the drums. If it comes before the hole, it wins nothing.
- A round that doesn't count adds nothing to the record, not even a right name, and its replay says so. If it's in a pair, it's left out of the totals too, and the findings and their table of rounds say so.
- You interrupt a round by stopping it, pressing the title or hiding the tab. So does the browser when it suspends the sound, as for a phone call, but not while the sound is still waking as a round starts.
- An interruption stops the drums for good. After a tap or the last beat, the round waits for your answer, and is judged as it stood. Otherwise it's thrown away, and is dealt afresh.
- A reload throws away any unanswered round, since keeping it would mean saving its hole before it's told.
- A drummer only swings, strikes or ripples, and a dot on the chart only lights, for a stroke of what's being played. The beads over the drummers stop counting on its last beat. A muted drum still shows its strokes, and the charts keep all of their dots.

### A night and its findings

- The paired pieces are long enough that no tap at a fixed moment catches more than a quarter of either kind of hole.
- A pair counts once, when both its rounds count. If a tab is duplicated between the two, the totals take the pair from whichever copy answers first.
- The findings' bars go by rounds, and luck goes by pairs. In luck's figure, halves round up, less than 1% is "under 1%", and an even split gets none.
- The headline goes by all of your nights. It names a kind only when luck, unrounded, is 5% or less. Otherwise it's "No clear difference yet", or "Too few holes were heard to compare" if no pair has ever counted.
- "Start over" asks first, and says how many rounds will be lost. Declining, or Escape, keeps the night. "Play another night", on the findings, doesn't ask.

### Practice

- The welcome screen and the findings offer "Practise". A night's replay offers "Practise this circle", which sets only that round's drums, pace and kind. "Back to the night" leads to the night's next round, or to its findings.
- The circle is any two to five drums, seated in order of count, and all five can be tried alone. The pace is 160 to 400 ms a beat, in steps of 10, and is also shown in beats a minute. The kind is exposed, buried or either, for which a coin decides each round. There are also two switches, which a night ignores.
- The settings start as bass, conga and block, 320 ms, either, and both switches off.
- A round's last beat is 18 times the slowest drum's count, and at least 90. One that's thrown away leads back to the settings, or by the title to the welcome screen.
- A round keeps the settings that it was dealt with, and its tab can't reach the settings or the night until it's answered or thrown away.
- The kind is settled first, then the skipper, and then the beat, evenly among those allowed. Every choice of settings can be dealt, with any drummer of the circle as the skipper.
- Each drummer is as likely as any other, unless "Lean on my weak drums" is on. Then a drummer's chance is in proportion to (holes not caught + 1) / (rounds + 2), from their record for that kind.
- With "Skip the opening" on, the clicks lead straight to the first beat after the opening, and no drum sounds before that. The fire is down from the first click. Beats keep their numbers, and the room says which will be played, as in "beats 21 to 90". The charts and the replay's "From the top" start there too.
- The strokes of a skipped opening aren't among rule 2's four. With bass, conga and block, the block strikes 25, 30, 35 and 40, and can't skip before 45. With only the bell and the cymbal, that leaves the cymbal one buried hole, on beat 154.
- Practice rounds follow the rules of a round, above. They never change a night's rounds, its score or the totals, and the night's score isn't shown in practice.
- A scroll doesn't choose a pace. A finger on the slider only sets the pace as it lifts, and not if the browser takes the touch over first.
- A double press changes no setting if it starts on something else, such as a button that leads into the room. On the slider, a finger's second press is one within half a second and 40 pixels of the first, that isn't dragged away.

### The record

- For each drum and each kind, it has the rounds in which that drum skipped, how many of those you caught, and how many you named. It's shown beside the settings and with the findings.
- It takes each round that counts, once, as it's answered. That includes practice and warm-ups.
- Clearing it asks first, and clears nothing else. A new night doesn't clear it.

### What's saved

- Each tab keeps its own night through a reload. The browser keeps the totals, the record and the settings, and all its tabs share them.
- A saved night is ignored if a round has the wrong piece, or its hole or its tap breaks the rules. A record that makes no sense is read as empty. If any setting makes no sense, they all go back to how they started.
- What older versions saved still opens. Totals that have no pairs stay in the bars, and settings that have no "Skip the opening" get it off. The record starts empty, and takes nothing from totals or a night that were saved before it.

### On a phone

- At 390 by 750, a replay shows who skipped, both verdicts and every drum's lane of the chart without scrolling, and the drummers are below the chart. The practice room shows both switches and "Start the drums" without scrolling.
- On a phone that's on its side, as at 750 by 340, a replay opens with who skipped, both verdicts, every lane and the hole in view. The buttons and the drummers are below them.

## The code

The program is in site/src. There, rules/ has the rules, with no vars or views, and sound/ has the voices and the speaker. The state is in game.stet, player.stet, keys.stet, double_press.stet and saved.stet, and views/ draws it. Each .tests file is beside the code that it tests, and they share helpers.tests. The scripts that record and film the built page are in test/, and they share test/support.

Some checks say the rules again on purpose, so that one slip can't change both. Keep these apart from the code that they check: the spec functions, the claims' own arithmetic, the tests' ways of working out a hole and its kind, and the tables in test/support/studio.mjs.

The page uses Stet's look, icons, shortcuts, dialog and data_table. The chart doesn't use zoomable, since it moves along one axis to follow the playhead, and its labels stay put. The pace doesn't use range_slider, which has two thumbs. Notices aren't toasts, since they should stay until the next round starts.
