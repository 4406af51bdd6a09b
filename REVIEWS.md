# Reviews

## 2027-01-08, at a4d5795

The built page was tried in Chromium, with real keys, mouse, touch and clipboard where those matter. It has one bug.

### Bug: *Bring them back* throws away the current work, with no way back

- **Input:** paste the Space station's lines under the name `MINE`, and press *GPS*. Slide the inclination to 90°. While the toast is still up, press *Bring them back*.
- **Right answer:** `MINE` returns, and the slider's change is offered back in its turn. README.md says that a toast undoes "anything that dropped a slider's changes".
- **What it did:** `MINE` returned, the change was gone, and there was no toast.
- **Lines edited by hand are lost too.** Paste `MINE`, press *Clear*, paste another set and type in it. Then press *Bring them back*. The edited set is gone, there's no toast, and Ctrl+Z in the box doesn't restore it.

### For the owner to decide

Each of these was seen, and may be as intended.

1. **Passes are listed, with no warning, for a satellite that must have come down.** Give the Space station a decay of ` .05000000` and a mean motion of `16.30000000`, with new check digits. By those figures it reaches 17.04 rev/day, which is ground level, within 8 days. At 2008-10-15 12:00 UTC, 25 days on, the page has it 194.4 km up, and lists 11 passes from 40.7, −74. README.md says that the ellipse keeps its size.
2. **Two lines that are pasted into another box replace the set.** `40.7` above `-74.0`, pasted into Latitude, goes into the box for the lines and is refused there. *Bring them back* restores your own lines, but the time that you'd chosen is lost.
3. **A pass's time can't be selected by itself, to copy it to an alarm or the box.** Neither a drag nor a triple click in its row selects anything. Selecting from above the list works, but puts each date and its time on separate lines.
4. **Day 366 of a common year rolls over with no warning.** An epoch of `07366.50000000` is shown on 2008-01-01, and `08000.50000000` on 2007-12-31, though day 367 is refused.
5. **The mean motion's slider moves the time shown, partway through a lap.** Half a lap from the Space station's epoch, sliding to 14 rev/day turns 13:11:28 into 13:17:06.

### What else was tried, and held

- **A separate model,** written from README.md: 40 random orbits, with epochs from 1957 to 2056, eight time zones, and sites that include the poles. The position and look angles agreed for all of them. So did every listed second of the 214 passes of the first 20.
- **The flag,** on 300 sets that are one last digit above or below the ground, with eccentricities up to 0.9999990. It only erred by flagging one orbit that clears the ground by under the millimeter that's allowed.
- **Local time,** against Python's tz database: 120 seconds around ten changes of the clocks, each switched on, typed back and switched off. Those include Samoa's skipped day and Kwajalein's repeated one. Also 19 settings of `TZ`, Arabic, Thai and Persian browsers, the years 0000 and 9999, and both ends of the 30 days.
- **Pasting** with the focus in each kind of control, eight sets in a row, and a catalog of 30,000 sets, which is refused in 5 s. Also 40 quick changes of set during a search, a list of 219 passes, and a phone's screen.

Other browsers weren't tried, and nothing was compared with SGP4 or a real satellite.
