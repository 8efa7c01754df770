# Reviews

## 8 January 2027, at 9d057eb

**No bug found.**

### What I tried

On the built page, in Chromium:

- The ticket's seven cases, with keys, a mouse and two simulated fingers, at 320 by 568 both ways up. A haul at 10, 30, 60, 144 and 240 frames a second.
- Starting over during a haul, letting go behind the help, dragging a held mouse onto Haul, a right click on it, and closing the help by Enter or Space while Haul had the focus. None used a haul or left the rope running.
- Pressing and hauling during a demonstration, which still scored 3,600 and saved nothing.
- Finishing descents in two tabs, which kept both results. With storage full or blocked, the page says that it couldn't save.
- Fifteen odd links to walk-ins, a bad typed number, and today's walk-in in five time zones.

On the rules, built as a native program:

- 90,000 random descents with about 169,000 hauls, on the regulars and Nos. 1 to 400. All ended. No haul fell short, no dentist stopped dead, and no rope was longer than what was paid out.
- 2,000 more, with checks of my own. No rope crossed an edge, unwrapped out of order or came back too fast, no cavity scored twice, and there was no third haul.
- Just holding, from 40 random moments in the first ten seconds, on each of Nos. 1 to 5,000. None earned a star.

### For the owner to decide

- **One unreadable record resets every best, and the player isn't told.** README.md says so, and it's what happens. I set `molar.records` to `{"by_patient":{"brine":{"score":3000,"stars":3},"frost":{"score":100,"stars":4}}}`, reloaded, and finished a descent on Old Bramble. Captain Brine's sound record was then only in `molar.records.unread`, which the page can't restore. I found no way for the game itself to write a bad record. Should it keep the records that it can read, or at least tell the player?

### What's called proved

I planted two slips in a scratch copy of descent.stet, and all of that file's claims were still proved. The real code has neither.

- **A haul that takes in its whole two meters in one tick.** README.md said that a limit of two meters a second was proved. Only the limit of two meters a haul is.
- **Starting a haul ends the giant's numbness,** so that flinches could come less than two seconds apart. README.md only hinted at this gap.
