# Down the Giant's Molar

A game on a 2D canvas. A tiny dentist hangs from a toothpick on top of a giant's tooth, and has one rope's length in which to clean as many cavities as possible.

**Hold** the mouse, a finger, Space or ↓ to let the rope run. **Let go** to grip it, which turns the fall into a swing. The rope bends around ledges and bumps, and whips the dentist up to the cavities beneath them. A dotted line shows where letting go would take you. Twice in each descent, you can **haul** the rope back in with ↑ or the Haul button.

- The brush reaches 66 cm from the dentist's middle, but not through enamel. A cavity is worth 100. Cleaning each within four seconds of the last multiplies that, by up to five.
- Coming within 42 cm of a red tender spot makes the giant flinch. That throws the dentist off, ends the streak and lets the rope slip for one tick short of half a second, which is 59 ticks. The giant is then numb until two seconds after the flinch.
- A descent ends when the tooth is clean, at the third flinch, at the gum, at the top of a cusp, or four seconds after the rope runs out. If two of those come together, the earlier in that list wins. So the last cavity beats the third flinch, though that flinch still costs a star.
- There are five regular patients, and the walk-ins below. The stars are for at least half of the cavities, all of them, and all without a flinch. The browser keeps your best from finished descents.
- If any of the saved records can't be read, every best starts again, and the player isn't told. The old text is kept under `molar.records.unread`.
- A phone lists every patient's stars, but only the chosen patient's score.
- Only the main mouse button starts the rope, but it then runs until every mouse button is up.
- R starts over, Q goes back to the patients, P pauses for help, and M mutes. The toolbar's buttons do the same. Every button takes a tap while another finger is holding. Apart from Haul, each acts as the finger lifts, unless it has slid off.
- In a high-contrast theme, earned stars and spent flinches are solid, and the rest are hollow. The chosen patient and a pressed Mute have the theme's highlight, and a dimmed Haul has a dashed edge. The picture keeps its own colors.
- The game fits screens down to 320 by 568, either way up, with the browser's font size at up to 24 px. The waiting room and the help follow that size, and scroll up and down if they must. A descent and its report stop growing where there's no room, which on a small phone is at or near the usual 16 px, and large text never makes them smaller than that.

It's written in Stet, whose pages are experimental, and has only been tried in Chromium.

    stet run --watch    # serves the page, and needs Node 22.15 or later
    stet test           # the page's tests need Chromium
    stet test --scripts # also runs the scripts in test/, which need Python 3.10 or later
    stet prove
    stet release        # writes the site to site/dist
    slow/every_walk_in.sh   # tests all 9,999 walk-ins, in about twenty minutes

## Hauls

A haul winds the rope in for one second, at two meters a second. It takes the slack first, and then draws the dentist up, still swinging. It stops early when only one meter is left out. What it takes in goes back on the Rope gauge, and can be let out again.

- Each descent has two, and the Haul button says how many are left. A haul costs no points or stars. It doesn't end a streak, though the streak's four seconds run on.
- The rope doesn't run during a haul, so starting one in a fall grips the rope, with a grip's usual kick. If you're holding when it ends, the rope runs again.
- Cavities, tender spots and the dots work as usual on the way up. A flinch ends the haul, and the rope slips as usual.
- Asking for one does nothing, and uses none up, during a haul or a slip, with only a meter out, or once the rope has run out. The same goes before the descent begins, after it ends, while paused and in a demonstration. The button is dimmed at those times.
- Keeping ↑ or the button down starts just one. The button acts as it's pressed, works while another finger is holding, and never lets rope run.

## Walk-ins

Beside the five regular patients, there are walk-ins, numbered 1 to 9,999. They're played, scored and starred by the same rules.

- **Choosing.** The waiting room offers today's, a random one, and any whose number you type. Today's is No. 1 on 1 January 2027, and one more each day by your own calendar. A date outside that range gets the nearer end. Anything but a whole number from 1 to 9,999 gets a message and changes nothing. A number may be written as 9999 or 9,999, and "Open wide!" takes one that's typed and not yet chosen. Typing never sets off a shortcut.
- **The tooth.** The number alone decides the tooth and the giant's looks, and no two numbers share a tooth. It has 6 to 10 cavities, 3 to 6 tender spots, at least three ledges, up to five bumps, and 22 to 27 m of rope. No ledge or bump touches another, or strands the dentist. The cavities are at least a meter apart, in both halves of the groove, and at least half are on undersides. Every tender spot is in the groove, and at least two are within 2.5 m of a cavity. Just holding the button earns no star. The numbers take turns at being mostly ledges, mixed and mostly bumps.
- **Show me,** on a walk-in's report, plays a three-star descent of that tooth by the real rules, and shows when its button is down. It takes at most a minute, and no hold or grip that it completes is under a fifth of a second. Your own button does nothing meanwhile. P pauses it, Q leaves, and R starts your own descent. Nothing is saved, and "Go again" on its report starts your own descent too.
- **Records.** Each number keeps its own best score and stars. Only your own finished descents change your records, and only that patient's. The waiting room says how many walk-ins have three stars, if any do. "Next patient" leads to the next number, except after No. 9,999.
- **Copy link,** on a walk-in's report, copies the page's address with `?walkin=417`. If the browser refuses, the link is shown to copy by hand. It opens the waiting room with that walk-in chosen. A bad number there gets the message, with Old Bramble chosen.

### How a tooth is made

Dice that are seeded by the number lay out the ledges and bumps. A scout then swings down that bare tooth by the real physics, and its presses become the demonstration. The cavities go where it passed, and the tender spots just off its way.

Most such drafts are poor, and sifting them is too slow for a phone. So slow/choose_drafts.stet has done that once, and rules/drafts.txt says which draft each number gets. The page makes that one draft, and checks it before anyone plays it.

**A change to the physics, or to how teeth are carved or drafted, changes teeth that people have records on and have shared.** Three tests in rules/walk_in.tests, and one in rules/patients.tests, are there to catch that.

## The rules that it keeps

The rope lives on a grid of whole numbers, a tenth of a millimeter apart. The physics uses floats, and can only propose where the rope's end should go.

A descent moves in ticks, 120 to a second. These rules are proved of every tick, on any tooth, however the button is pressed and whenever a haul is asked for.

| Rule | What's proved |
|-|-|
| The rope never cuts through the tooth. | The rope is in one piece from the anchor to the dentist, and no section of it crosses or touches an edge of the enamel. Between one tick and the next, its end passes through no enamel, and it doesn't hop to the other side of a bump. The droop that's drawn when it's slack is in one piece too, touches no edge and hops no bump. |
| It's the same tooth throughout. | The edges that the rope is checked against are just the sides of the molar's outlines, and they never change. |
| Its stretched sections never total more than the length paid out. | That holds with each section's length rounded up. No more is paid out than there is. The rope only runs while the button is held, or for half a second after a flinch, and never during a haul. |
| Rope only comes back during a haul, and no descent has more than two. | A descent starts with two and never gains one. Starting a haul uses one up. A haul lasts a second at most, takes in two meters at most, and leaves at least a meter out. Its speed, two meters a second, is only tested. |
| It unwraps from ridges in the reverse order that it wrapped. | A tick takes off only the newest wraps, and only those that the dentist has swung back past. The older ones stay as they were, and so does the anchor. |
| Each cavity scores once. | No cavity is on the scorecard twice, nothing ever comes off it, and the score is the sum of what's on it. The cleanings that the page is told to show are just those that were scored. |

It's also proved that:

- Asking for a haul changes nothing if none is left, a haul or a slip is under way, only a meter is out, the rope has run out or the descent has ended. Otherwise it starts one and changes nothing else, so it doesn't move the clock, end the giant's numbness or end the descent.
- A flinch ends a haul.
- Flinches are at least two seconds apart, whenever a haul is asked for, and none is ever taken off the count.
- A descent ends as spotless just when every cavity is clean, and otherwise as spat out just when the third flinch comes. Nothing changes once it has ended.
- Each star is given just when it's earned.
- Recording a result never lowers a best score or its stars, and counts as a new best just when it raises the score. It changes no other patient's best.
- A descent has a result to record just when it's the player's own and has ended. That result is the score and stars on its scorecard.
- In a demonstration, the button follows the demonstration's presses, whatever the player does.
- Today's number follows from the date as described above.

### Where the proofs stop

- Staying out of the tooth, hopping nothing and staying within the length paid out are checked on every move, and a move that would break one is refused. A droop is checked too, and drawn straight if it fails. The proof is that nothing gets around those checks, so a rope that never moved would pass.
- A hop is found by counting how often the rope goes around one corner of each solid part. That this count is right is only tested. That one corner can stand for a whole part is argued in rope.stet, and isn't proved.
- Some rules are proved of ticks alone: when the rope runs, a haul's countdown and its last meter, and what the page is told. So are the time between flinches and the endings, but it's also proved that no other public method of `Descent` moves its clock, ends it, or counts or times a flinch.
- The table's other rules bind every method of `Descent`, including any that's added later. No rule stops code from replacing the whole descent, or a plain function in descent.stet from changing one. The compiler does check that playing a frame never makes a new descent, apart from the page's first, and that asking for a haul neither makes one nor plays a tick. That the page's own timing runs on unchanged through a haul is only tested.
- A haul that took in nothing, or its whole two meters at once, would pass the proofs. That it takes in its full length at a steady speed is only tested. So is the page's refusal of a haul before the descent begins, while paused and in a demonstration.
- Each walk-in is checked as it's made: its demonstration earns three stars within 55 seconds, holding from the very start earns none, and it has the right number of each part, with its spots in their places. The proof is that no walk-in gets around that check. One that failed would be a panic, and that none does is only tested.
- The compiler checks that only one function records results. That the page gives it the right patient and descent, and knows a demonstration from the player's own, is only tested.
- That the page plays 120 ticks a second is only tested, at two frame rates.
- No claim says what's painted, and none rules out a panic or says that a descent ends.

### What's only tested

- The rope starts outside the enamel, catches on each ridge that it sweeps into, and lets go when the dentist swings back past it. Generated play on the five teeth finds no rope inside the enamel, no hop over a bump or a ledge, and no dentist stopped by a refused move.
- The same holds with hauls, on the five teeth and on walk-ins. Each haul there takes in just what it should on every tick, even where it drags the dentist around a ledge or a bump.
- A descent with no haul plays as it did before there were hauls. Eight descents are pinned to a tenth of a millimeter, and nine demonstrations to the press.
- Each regular can be given three stars in one descent.
- All 9,999 walk-ins keep the promises above about the tooth and the demonstration's presses, and none strands the dentist. slow/every_walk_in.sh tries each, and `stet test` tries six, along with generated play on others.
- Just holding earns no star on any walk-in, whichever of 67 moments the hold begins at. The drafts were chosen by 61 of those, one for each twentieth of a second of the first swing, with a cavity to spare. A hold that begins at some other moment could still be lucky on a rare tooth.
- No two numbers share their ledges and bumps, and none of those has changed. Nine whole teeth are pinned too.
- The dentist isn't stranded. From the middle of any edge of the five teeth, holding the button leads on down or ends the descent. A dentist who stopped dead on the very point of a bump, to a tenth of a millimeter, would stay there, but no play has been seen to do that.
- Which cavities and tender spots are touched, the points and streaks, how long a slip lasts, that numbness wears off, and the other three endings. Descents on the five teeth are compared, tick by tick, with a plain model in rules/referee.tests.
- The carving of the teeth, the physics and the dotted line.
- The camera pans sideways to keep the dentist, and the groove nearby, on the screen and clear of the gauges.
- At the usual font size, the whole report is in view on sixteen sizes of screen, down to 320 by 568 either way up. So is the whole waiting room, with all five regulars and the walk-ins. So are the gauges and the Haul button, which covers none of them.
- On those screens, the help's words scroll above "Got it", which stays in view.
- On those screens, at 16, 17, 20 and 24 px, with a mouse or a touch screen, the gauges, the toolbar, the prompt and Haul are in view and apart, and a report doesn't scroll. All of the waiting room and the help can be reached without scrolling sideways. No word is smaller than at 16 px.
- With forced colors, light and dark, the words on each screen have a contrast of at least 4.5 to 1, and the stars, the flinches and the rope's bar are painted as they should be. That's read from screenshots of Chromium's emulation, and hasn't been tried on Windows.
- A second finger's tap on each button does what a click does. Touch was only simulated.
- The controls, reading a number, the player's own date, links, the figures on the page, saving, and a few pixels of the picture. For each regular, the enamel that's painted near the top of the groove is compared with the tooth that the rope is checked against.

The tests run the sounds, but nothing checks what they sound like. How long a walk-in takes to make was only measured by hand: typically 0.16 s, and at most 0.7 s of all 9,999, as JavaScript on a busy server. It hasn't been timed on a phone.

## Known limits

- With large text on a wide screen, the gauges can hide some of the groove, since the camera allows for gauges of the usual size.
- A report can scroll on a very wide and low screen, such as 1397 by 324.
- Chromium can drop a tap that comes just after a fast flick on the picture.
- A haul around a ledge's tip can briefly put the dentist's body, but not the rope, into the enamel.

## Choices

- The solid tooth is the white enamel. The darker groove is behind the dentist, who swings in front of it.
- A grip starts a swing 1.4 times as fast as the fall. Without that kick, the undersides were almost out of reach.
- The Haul button stands just above the X-ray, under the right thumb, and carries the count of hauls so that a phone needs no fifth gauge.
- The page uses Stet's look, icons, dialog, shortcuts and tooltips. It leaves out toasts, since points are shown on the canvas where they're won, and a link that has to be copied by hand must stay up. It leaves out tabs in the waiting room, so that the regulars and the walk-ins are in view together.
- To fit a phone, the waiting room drops the regulars' complaints, and on the smallest screens its opening sentence.
- A walk-in's best is saved beside the regulars', under a key such as `walkin-417`, so a tab that still has the old page keeps it.

## The code

It's all in site/src, but for the two slow jobs in slow/ and the scripts in test/. Those scripts drive Chromium themselves, for the settings that a Stet test can't change.

- rules/ has no vars or views. Start with rope.stet, then route.stet, dentist.stet and descent.stet. The regulars' teeth are in plans.stet, and a change to them or to the physics needs new winning and losing presses in the tests. A walk-in's comes from walk_in.stet, by way of layout.stet, scout.stet and decay.stet.
- game.stet has the state, and button.stet, commands.stet and taps.stet have the input. reception.stet picks the patient.
- stage.stet runs the frames, and scene.stet puts each together from the pictures in paint/.
- views/ has what's shown over the canvas.
