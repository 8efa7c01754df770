# Down the Giant's Molar

This is a game that you play in a web browser. A tiny dentist hangs from a toothpick on top of a giant's tooth, and has one rope's length in which to clean as many cavities as possible.

## Start the game

You need Stet, the language that the game is written in, and Node 22.15 or later. Run this in the project's folder, and then open http://127.0.0.1:8080.

    stet run --watch

The page opens on the waiting room. Choose a patient there, and press "Open wide!".

## How to play

**Hold** the mouse, a finger, Space or ↓ to let the rope run. **Let go** to grip it, which turns the fall into a swing. The rope bends around ledges and bumps, and whips the dentist up to the cavities beneath them. A dotted line shows where letting go would take you.

Swing close to a cavity to clean it, and keep away from the red tender spots, which make the giant flinch. If you've dropped too far, you can **haul** some rope back in with ↑ or the Haul button. Each trip down the tooth is called a descent, and ends with a report of your score and stars.

### An example

1. With the game started as above, open http://127.0.0.1:8080/?walkin=9999. Patient No. 9,999 is chosen.
2. Click "Open wide!". Press Space at once, while the camera is still going in, and keep it down.
3. The report says "End of your rope", with 1 of 10 cleaned, 2 flinches, a score of 100 and no star. Just holding isn't enough.
4. Let go of Space and click "Show me", to watch the game play that tooth. Its report says "Spotless!", with 10 of 10 cleaned, no flinch, a score of 3,600 and three stars.

## What's proved and what's only tested

It's proved that the rope never cuts through the tooth, never stretches beyond the length paid out, and unwraps from ridges in the reverse order that it wrapped. The first two are checked on every move, and the proof is that no move gets around the checks. It's also proved that each cavity scores once, that no descent has more than two hauls, and that recording a result never lowers a best.

The physics, which spots the dentist touches, the streaks, the making of teeth and what the page shows are only tested. The last two sections have the details.

## The rules

### Cavities, flinches and stars

- A descent moves in ticks, 120 to a second. Its clock starts once the camera has gone in, and stops while the help is open.
- The brush reaches 66 cm from the dentist's middle, but not through enamel. A cavity is worth 100. Cleaning each within four seconds of the last multiplies that, by up to five.
- Coming within 42 cm of a red tender spot makes the giant flinch. That throws the dentist off, ends the streak and lets the rope slip for one tick short of half a second, which is 59 ticks. The giant is then numb until two seconds after the flinch.
- A descent ends when the tooth is clean, at the third flinch, at the gum, at the top of a cusp, or four seconds after the rope runs out. If two of those come together, the earlier in that list wins. So the last cavity beats the third flinch, though that flinch still costs a star.
- There's a star for cleaning at least half of the cavities, a second for all of them, and a third for all without a flinch.

### Hauls

A haul winds the rope in for one second, at two meters a second. It takes the slack first, and then draws the dentist up, still swinging. It stops early when only one meter is left out. What it takes in goes back on the Rope gauge, and can be let out again.

- Each descent has two, and the Haul button says how many are left. A haul costs no points or stars. It doesn't end a streak, though the streak's four seconds run on.
- The rope doesn't run during a haul, so starting one in a fall grips the rope, with a grip's usual kick. If you're holding when it ends, the rope runs again.
- Cavities, tender spots and the dots work as usual on the way up. A flinch ends the haul, and the rope slips as usual.
- Asking for one does nothing, and uses none up, during a haul or a slip, with only a meter out, or once the rope has run out. The same goes before the descent begins, after it ends, while paused and in a demonstration. The button is dimmed at those times.
- Keeping ↑ or the button down starts just one. The button acts as it's pressed, and never lets rope run.

### Controls

- R starts over, Q goes back to the waiting room, P pauses for help, and M mutes. The toolbar's buttons do the same. The waiting room has only the last two, and R and Q do nothing behind the help.
- Only the main mouse button starts the rope, but it then runs until every mouse button is up.
- Every button takes a tap while another finger is holding. Apart from Haul, each acts as the finger lifts, unless it has slid off.
- The Rope gauge's figure turns pink while less than a sixth of the rope is left.

### Patients

There are five regular patients, whose teeth are handmade, and there are walk-ins, numbered 1 to 9,999. They're all played, scored and starred by the same rules.

- **Choosing a walk-in.** The waiting room offers today's, a random one, and any whose number you type. Today's is No. 1 on 1 January 2027, and one more each day by your own calendar. A date outside that range gets the nearer end. Anything but a whole number from 1 to 9,999 gets a message and changes nothing. A number may be written as 9999 or 9,999, and "Open wide!" takes one that's typed and not yet chosen. Typing never sets off a shortcut.
- **A walk-in's tooth.** The number alone decides the tooth and the giant's looks, and no two numbers share a tooth. It has 6 to 10 cavities, 3 to 6 tender spots, at least three ledges, up to five bumps, and 22 to 27 m of rope. No ledge or bump touches another, or strands the dentist. The cavities are at least a meter apart, in both halves of the groove, and at least half are on undersides. Every tender spot is in the groove, and at least two are within 2.5 m of a cavity. Just holding the button earns no star. The numbers take turns at being mostly ledges, mixed and mostly bumps.
- **Show me,** on a walk-in's report, plays a three-star descent of that tooth by the real rules, and shows when its button is down. It takes at most a minute, and no hold or grip that it completes is under a fifth of a second. Your own button does nothing meanwhile. P pauses it, Q leaves, and R starts your own descent. Nothing is saved, and "Go again" on its report starts your own descent too.
- **Next patient,** on a walk-in's report, leads to the next number, except after No. 9,999.
- **Copy link,** on a walk-in's report, copies the page's address with `?walkin=417`. If the browser refuses, the link is shown to copy by hand. It opens the waiting room with that walk-in chosen. A bad number there gets the message, with Old Bramble chosen.

### Records

- The browser keeps a best score and stars for each regular and each walk-in. Only your own finished descents change your records, and only that patient's.
- The waiting room says how many walk-ins have three stars, if any do.
- The records are saved under `molar.records`, with keys such as `walkin-417`. If any of them can't be read, every best starts again, and the player isn't told. The old text is kept under `molar.records.unread`.

### Screens, large text and high contrast

- The game fits screens down to 320 by 568, either way up, with the browser's font size at up to 24 px. The waiting room and the help follow that size, and scroll up and down if they must. A descent and its report stop growing where there's no room, which on a small phone is at or near the usual 16 px, and large text never makes them smaller than that.
- On a phone, the waiting room lists every patient's stars, but only the chosen patient's score. It drops the regulars' complaints, and on the smallest screens its opening sentence.
- In a high-contrast theme, earned stars and spent flinches are solid, and the rest are hollow. The chosen patient and a pressed Mute have the theme's highlight, and a dimmed Haul has a dashed edge. The picture keeps its own colors.

## Known limits

- Stet's pages are experimental, and the game has only been tried in Chromium. Touch and forced colors were only emulated there, and haven't been tried on a phone or Windows.
- With large text on a wide screen, the gauges can hide some of the groove, since the camera allows for gauges of the usual size.
- A report can scroll on a very wide and low screen, such as 1397 by 324.
- Chromium can drop a tap that comes just after a fast flick on the picture.
- A haul around a ledge's tip can briefly put the dentist's body, but not the rope, into the enamel.
- A dentist who stopped dead on the very point of a bump, to a tenth of a millimeter, would stay there. No play has been seen to do that.
- Just holding could be lucky enough to earn a star on a rare walk-in, if it began at a moment that hasn't been tested.
- A walk-in takes a moment to make. Measured by hand, as JavaScript on a busy server, that's typically 0.16 s, and at most 0.7 s of all 9,999. It hasn't been timed on a phone.

## Working on the code

    stet test               # runs the tests, of which the page's need Chromium
    stet test --scripts     # also runs the scripts in test/, which need Python 3.10 or later
    stet prove              # proves the claims
    stet release            # writes the site to site/dist
    slow/every_walk_in.sh   # tests all 9,999 walk-ins, in about twenty minutes

**A change to the physics, or to how teeth are carved or drafted, changes teeth that people have records on and have shared.** Tests in rules/walk_in.tests and rules/whole_descents.tests catch that. Changing the physics or a regular's tooth also needs new presses in rules/presses.tests.

### A map

The program is in site/src, and each module's tests are beside it.

- rules/ has no vars or views. Start with rope.stet, then route.stet, dentist.stet and descent.stet. The regulars' teeth are in plans.stet.
- game.stet has the patient and the descent. It leaves the clock to timing.stet, the camera's motion to viewpoint.stet, the sounds to sound.stet and the saving to bests.stet.
- button.stet, commands.stet and taps.stet have the input, and reception.stet picks the patient.
- stage.stet runs the frames, and scene.stet puts each together from the pictures in paint/.
- views/ has what's shown over the canvas, and site/styles has a style sheet for each part of it.
- rules/whole_descents.tests plays the real teeth, beside the plain model in rules/referee.tests. The page's tests share player.tests, saves.tests and screens.tests.
- At the project's top, the scripts in test/ drive Chromium for what a Stet test can't do. They share test/helpers, and read the same promised_screens.json as screens.tests.

### How a walk-in's tooth is made

layout.stet lays out the ledges and bumps, with dice that are seeded by the number. scout.stet swings down that bare tooth by the real physics, and its presses become the demonstration. decay.stet puts the cavities along its way, and the tender spots just off it.

Most such drafts are poor, and sifting them is too slow for a phone. So slow/choose_drafts.stet has done that once, and rules/drafts.txt says which draft each number gets. The page makes that one draft, and walk_in.stet checks it before anyone plays it.

### Choices

- The solid tooth is the white enamel. The darker groove is behind the dentist, who swings in front of it.
- A grip starts a swing 1.4 times as fast as the fall. Without that kick, the undersides were almost out of reach.
- The Haul button stands just above the X-ray, under the right thumb, and carries the count of hauls so that a phone needs no fifth gauge.
- The page uses Stet's look, icons, dialog, shortcuts and tooltips. It leaves out toasts, since points are shown on the canvas where they're won, and a link that has to be copied by hand must stay up. It leaves out tabs in the waiting room, so that the regulars and the walk-ins are in view together.

## The proofs in detail

The rope lives on a grid of whole numbers, a tenth of a millimeter apart. The physics uses floats, and can only propose where the rope's end should go. These are proved of every tick, on any tooth, however the button is pressed and whenever a haul is asked for.

- **The rope** is in one piece from the anchor to the dentist, and no section crosses or touches an edge of the enamel. Between ticks, its end passes through no enamel and it hops no bump. The droop that's drawn when it's slack is in one piece too, touches no edge and hops no bump. Those edges are just the sides of the molar's outlines, and never change.
- **Its stretched sections,** each rounded up, total no more than what's paid out, and no more is paid out than there is. The rope only runs while the button is held or for half a second after a flinch, and never during a haul.
- **Unwrapping** takes off only the newest wraps, and only those that the dentist has swung back past. The older ones and the anchor stay as they were.
- **Hauls** are the only way that rope comes back. A descent starts with two and never gains one. Each lasts a second at most, takes in two meters at most, leaves a meter out, and ends at a flinch. Asking for one changes nothing if none is left, a haul or a slip is under way, only a meter is out, the rope has run out or the descent has ended. Otherwise it starts one, and changes nothing else.
- **The scorecard** has no cavity twice and never loses one, and the score is the sum of what's on it. The page is told of just those cleanings. Each star is given just when it's earned.
- **Flinches** are at least two seconds apart, and none is ever taken off the count.
- **A descent ends** as spotless just when every cavity is clean, and otherwise as spat out just when the third flinch comes. Nothing changes after that.

These are proved too:

- A descent has a result to record just when it's the player's own and has ended, and that result is its scorecard's. Recording it lowers no score or stars, changes no other patient's best, and counts as a new best just when it raises the score.
- In a demonstration, the button follows the demonstration's presses, whatever the player does.
- Today's number follows from the date as described above.

### Where the proofs stop

- A move that would touch the tooth, hop something or need more rope is refused, and a droop that fails its check is drawn straight. So a rope that never moved would pass.
- A hop is found by counting how often the rope goes around one corner of each solid part. That count is only tested. That one corner can stand for a whole part is only argued, in rope.stet.
- Some rules are proved of ticks alone: when the rope runs, a haul's countdown and its last meter, and what the page is told. So are the time between flinches and the endings, but no other public method of `Descent` can move its clock, end it, or count or time a flinch.
- The other rules of a tick bind every method of `Descent`, but not a plain function in descent.stet, or code that replaces the whole descent. The compiler does check that a frame makes no new descent but the page's first, and that asking for a haul neither makes one nor plays a tick.
- A haul that took in nothing, or two meters at once, would pass. Its full length and steady speed are only tested. So are the page's timing through a haul, and its refusal of one before the descent begins, while paused and in a demonstration.
- Each walk-in is checked as it's made: its demonstration earns three stars within 55 seconds, holding from the very start earns none, and it has the right parts in the right places. The proof is that none gets around that check. One that failed would be a panic, and that none does is only tested.
- The compiler checks that only one function records results. That the page gives it the right patient and descent, and knows a demonstration from the player's own, is only tested.
- No claim says what's painted, rules out a panic or says that a descent ends.

## What's only tested, in detail

- **The rope** starts outside the enamel, catches on each ridge that it sweeps into, and lets go when the dentist swings back. Generated play on regulars and walk-ins, with and without hauls, finds no rope in the enamel, no hop and no dentist stopped by a refused move.
- **Descents** are compared with a plain model, tick by tick. That covers which spots are touched, the points and streaks, slips, numbness, what a haul takes in, and the other three endings. Eight are pinned to a tenth of a millimeter. The carving, the physics and the dotted line have tests too.
- **Each regular** can be given three stars. From the middle of any edge of their teeth, holding the button leads on down or ends the descent.
- **All 9,999 walk-ins** keep the promises about the tooth and the demonstration, though `stet test` tries only six. Holding earns no star from any of 67 starting moments. The drafts were chosen by 61 of those, with a cavity to spare. Every number's ledges and bumps are pinned, and so are nine whole teeth and their demonstrations.
- **The page's** controls, taps, numbers, dates, links, figures and saving have tests, and its speed is tried at two frame rates. A few pixels are read back, including each regular's enamel near the top of the groove. The camera keeps the dentist, and the groove nearby, on the screen and clear of the gauges.
- **The layout** is tried on sixteen screens, at 16, 17, 20 and 24 px, with a mouse and with touch. The gauges, the toolbar, the prompt and Haul are in view and apart, and a report doesn't scroll. The waiting room is all in view at 16 px, the help scrolls above "Got it", and neither scrolls sideways.
- **With forced colors,** light and dark, every screen's words have a contrast of at least 4.5 to 1, and the stars, the flinches and the rope's bar are painted truly.
- **The sounds** are run, but nothing checks what they sound like.
