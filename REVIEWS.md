# Reviews

## 8 January 2027, at 9d057eb

**No bug found.**

### What I tried

On the built page, in Chromium:

- The ticket's seven cases, with keys, a mouse and two simulated fingers, at 320 by 568 both ways up. A haul at 10, 30, 60, 144 and 240 frames a second.
- Starting over during a haul, letting go behind the help, dragging a held mouse onto Haul, a right click on it, and closing the help by Enter or Space while Haul had the focus. None used a haul or left the rope running.
- Pressing and hauling during a demonstration, which still scored 3,600 and saved nothing.
- Finishing descents in two tabs, which kept both results. With storage full or blocked, the page says that it couldn't save.
- Fifteen odd links to walk-ins, a bad typed number, and today's walk-in in five time zones.

On the rules, built as a native program:

- 90,000 random descents with about 169,000 hauls, on the regulars and Nos. 1 to 400. All ended. No haul fell short, no dentist stopped dead, and no rope was longer than what was paid out.
- 2,000 more, with checks of my own. No rope crossed an edge, unwrapped out of order or came back too fast, no cavity scored twice, and there was no third haul.
- Just holding, from 40 random moments in the first ten seconds, on each of Nos. 1 to 5,000. None earned a star.

### For the owner to decide

- **One unreadable record resets every best, and the player isn't told.** README.md says so, and it's what happens. I set `molar.records` to `{"by_patient":{"brine":{"score":3000,"stars":3},"frost":{"score":100,"stars":4}}}`, reloaded, and finished a descent on Old Bramble. Captain Brine's sound record was then only in `molar.records.unread`, which the page can't restore. I found no way for the game itself to write a bad record. Should it keep the records that it can read, or at least tell the player?

### What's called proved

I planted two slips in a scratch copy of descent.stet, and all of that file's claims were still proved. The real code has neither.

- **A haul that takes in its whole two meters in one tick.** README.md said that a limit of two meters a second was proved. Only the limit of two meters a haul is.
- **Starting a haul ends the giant's numbness,** so that flinches could come less than two seconds apart. README.md only hinted at this gap.

## 9 January 2027, at ecdc060

**One small bug, in how the waiting room looks.** I found none in the rules, the scores or the records.

### The bug

**In a light high-contrast theme, the chosen patient's name can't be read.**

- **Input.** Turn on forced colors with a light theme, as Windows' contrast themes do. I used Chromium's emulation, with `forced-colors: active`, at 1280 by 720. Open the page, or click any patient.
- **Right answer.** The chosen name is as readable as the others. The waiting room has to show who's chosen, and people turn this setting on to read better.
- **What it did.** The name is white on pale mint, `rgb(201, 248, 236)`, which is a contrast of 1.2 to 1. It's readable in a dark theme. In both themes, the other patients' unearned stars are solid black or white, so an unplayed patient seems to have three.

### What I tried

The last review was mostly of hauls, so this one is mostly of walk-ins, the browser's settings and long or extreme play.

On the built page, in Chromium, with simulated touch:

- Choosing each of the 9,999 walk-ins. All passed their own check there, and the slowest took 0.3 s to make.
- Today's number with 15 system time zones, some unknown or malformed, and six locales, some with other calendars or digits. Eleven odd typed numbers.
- Copying and pasting a link on plain HTTP. Changing the address's `#` part during a descent. Leaving with Space down, finishing a descent in another tab, and coming Back, which kept both results.
- R and Q behind the help, closing it by Escape or a click outside, turning the phone while holding, and clearing storage during a descent.
- The waiting room and both kinds of report at 32 sizes. They fit all but 640 by 280, which is lower than README.md promises. The gauges through a whole demonstration on four phones' screens, dark mode, and a window of one pixel.
- 21 demonstrations in a row, which left the records alone and added about 0.6 MB of memory.

On the rules, built as a native program:

- 9,000 descents of fast, steady tapping, with hauls, which put up to 175 wraps on the rope. All ended, and no dentist jumped or stopped dead.
- Just holding, after 20 waits of 10 seconds to two minutes, on each of Nos. 8,000 to 9,999. All ended, and none earned a star.
- Hanging for an hour. The swing never quite stops, so waiting doesn't line the dentist up with the point of a bump.
- Whether Haul hides a cleaning in any demonstration, on four phones' screens. It never covers the dentist's middle. Its corner reaches one cavity, on No. 8,144 at 320 by 568.

### For the owner to decide

- **The toolbar ignores a tap while another finger is holding.** With one finger on the picture, tapping Pause, Start over or Mute does nothing, and the rope runs on. Only Haul is promised to work then. Should Pause work too?
- **Large text doesn't fit a phone.** With the browser's font size at 24 px, at 390 by 664, the Score gauge runs off the screen and the prompt covers part of Haul. A walk-in's report hides its stars and score behind its buttons until it's scrolled. README.md's promises about fitting don't name a text size. Should they hold for larger text?
