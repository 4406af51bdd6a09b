# Reviews

## 2027-01-08, at a4d5795

The built page was tried in Chromium, with real keys, mouse, touch and clipboard where those matter. It has one bug.

### Bug: *Bring them back* throws away the current work, with no way back

- **Input:** paste the Space station's lines under the name `MINE`, and press *GPS*. Slide the inclination to 90°. While the toast is still up, press *Bring them back*.
- **Right answer:** `MINE` returns, and the slider's change is offered back in its turn. README.md says that a toast undoes "anything that dropped a slider's changes".
- **What it did:** `MINE` returned, the change was gone, and there was no toast.
- **Lines edited by hand are lost too.** Paste `MINE`, press *Clear*, paste another set and type in it. Then press *Bring them back*. The edited set is gone, there's no toast, and Ctrl+Z in the box doesn't restore it.

### For the owner to decide

Each of these was seen, and may be as intended.

1. **Passes are listed, with no warning, for a satellite that must have come down.** Give the Space station a decay of ` .05000000` and a mean motion of `16.30000000`, with new check digits. By those figures it reaches 17.04 rev/day, which is ground level, within 8 days. At 2008-10-15 12:00 UTC, 25 days on, the page has it 194.4 km up, and lists 11 passes from 40.7, −74. README.md says that the ellipse keeps its size.
2. **Two lines that are pasted into another box replace the set.** `40.7` above `-74.0`, pasted into Latitude, goes into the box for the lines and is refused there. *Bring them back* restores your own lines, but the time that you'd chosen is lost.
3. **A pass's time can't be selected by itself, to copy it to an alarm or the box.** Neither a drag nor a triple click in its row selects anything. Selecting from above the list works, but puts each date and its time on separate lines.
4. **Day 366 of a common year rolls over with no warning.** An epoch of `07366.50000000` is shown on 2008-01-01, and `08000.50000000` on 2007-12-31, though day 367 is refused.
5. **The mean motion's slider moves the time shown, partway through a lap.** Half a lap from the Space station's epoch, sliding to 14 rev/day turns 13:11:28 into 13:17:06.

### What else was tried, and held

- **A separate model,** written from README.md: 40 random orbits, with epochs from 1957 to 2056, eight time zones, and sites that include the poles. The position and look angles agreed for all of them. So did every listed second of the 214 passes of the first 20.
- **The flag,** on 300 sets that are one last digit above or below the ground, with eccentricities up to 0.9999990. It only erred by flagging one orbit that clears the ground by under the millimeter that's allowed.
- **Local time,** against Python's tz database: 120 seconds around ten changes of the clocks, each switched on, typed back and switched off. Those include Samoa's skipped day and Kwajalein's repeated one. Also 19 settings of `TZ`, Arabic, Thai and Persian browsers, the years 0000 and 9999, and both ends of the 30 days.
- **Pasting** with the focus in each kind of control, eight sets in a row, and a catalog of 30,000 sets, which is refused in 5 s. Also 40 quick changes of set during a search, a list of 219 passes, and a phone's screen.

Other browsers weren't tried, and nothing was compared with SGP4 or a real satellite.

## 2027-01-08, a second look, at 7f47151

The built page was tried in Chromium, where the review above hadn't looked. No new bug was found. The code hasn't changed, so the bug above is still open.

### For the owner to decide

Each of these was seen, and none breaks a rule that SPEC.md or README.md clearly gives.

1. **Printed with backgrounds, the figures are black on near black.** Choose the Space station and 40.7, −74, and save a PDF with *Background graphics* on. The passes' times and top elevations can't be read, nor can the period, the altitudes or the ruler's values. The warnings can. With backgrounds off, which is the default, the text prints well.
2. **On a phone held sideways, the picture traps the scroll.** At 844 × 340 it's 500 pixels tall, so it can fill the screen. A swipe up or down on it then doesn't scroll, and the only way out is the 18-pixel margin at either side.
3. **Any edit in the box drops the chosen time and pass,** even a space after line 2, which leaves the set as it was. The time's box is emptied, and nothing offers it back. README.md says that "a new set" returns to the epoch.
4. **In a light high-contrast theme, the selected field's value is white on white** on the ruler, and the orbit all but vanishes where it's off the globe. The explanation beside the picture still gives the value.
5. **An orbit can be underground in SGP4 and not flagged,** as README.md warns. Give the Space station no drag, an inclination and an argument of perigee of 90°, an eccentricity of 0.1, an M of 180° and 14.535 rev/day. The page says that it "dips into the atmosphere, to 5.0 km", and SGP4 takes it 2.7 km inside the page's sphere. That's over a pole, where the real ground is lower still.

### What else was tried, and held

- **Passes, against SGP4.** Its near-Earth part was written from memory, and gives two remembered test positions of Vanguard 1 to the meter. The Space station, Vanguard 1 and Polar were listed from 40.7, −74, starting 0, 10 and 26 days after the epoch. Of their 132 passes, 131 began and ended within about 35 s of SGP4's. The other tops out at 10.1° here, and at 9.95° in SGP4. No high orbit's passes were compared.
- **Stale answers:** about 1,000 random presses, slides, flights, times and switches, in two zones. After every twelve, the list and the figures matched those of a second browser that was given just the ruler's lines, the site and the time.
- **The picture:** after *Face on*, 110 drawn angles were within 0.2° of their labels. They take in 0°, 180° and 360°, buried orbits, and 20 days of drift. A drag that ends outside the picture lets go.
- **A worker that's missing, unreachable or 8 s late** still gives the same number of passes. Going back to the page keeps everything or resets everything, and never leaves a control at odds with the figures.
- **Odd text:** 36 pastes, such as wrapped, quoted or fenced lines, byte-order marks, no-break spaces, markup in the name, and a line of over a megabyte. Also 22 ways to write a latitude, 14 to write a time, and laps that end beyond the year 9999.
- **Pasting and undoing:** a paste is taken after the focused control is disabled or removed. Ctrl+Z undoes typing over the whole set, and *Bring them back* lasts its ten seconds under six newer toasts.

Other browsers, a real phone and a screen reader weren't tried.
