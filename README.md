# Orbit Lines Decoded

A page that decodes a satellite's two-line element set, shows what each field does to its orbit, and says when it passes over.

Paste a set anywhere on the page, or choose an example. A ruler numbers every column, and restores the implied points, exponents and centuries in yellow. Below it are the period, the lowest and highest altitudes, and Kepler's equation, worked through to a position at the time shown.

- **Select a field** to have it explained. The six that make the orbit, and the epoch, light up in the picture. On a phone, the label is under the picture.
- **Drag the picture** to turn it, or use the arrow keys. Pinch, Ctrl and the wheel, or + and − zoom it. *Face on* shows the selected angle at its true size. On a short touch screen, the picture and the list of passes shrink, so that a swipe scrolls the page from at least a fifth of the screen.
- **Try another value** with the slider. That rewrites the line on the ruler, check digit and all, and leaves what you pasted alone.
- **Bring them back,** in a toast, undoes a paste, an example or Clear that replaced your own lines, and anything that dropped a slider's changes. It's offered for ten seconds. What it replaces is offered back in its turn, unless that's an untouched example or an empty box.
- **Typing that leaves both lines as they were,** such as a trailing space, a blank line or a new name, keeps the time, its box, the pass, the lap, the sliders' changes and the picture's view. If it makes a line too many, all but the view are back once that's gone. Any other edit, or a paste of several lines, counts as a new set.
- **Fly a lap** to watch the satellite and its anomalies move.
- **Type a time,** or press *Now*, to see where it is then.
- **Type your latitude and longitude** for its azimuth, elevation and range, and three days of passes.
- **Turn on *Local time*** to read and type times by your own clock.
- **Print it** to take the whole list outside. It's dark on white, with backgrounds on or off.

It's written in Stet, whose pages are experimental, and has only been tried in Chromium. It has no server, and saves nothing.

    stet run --watch                # serves the page
    stet prove --thorough           # proves its claims
    stet test --thorough --scripts  # runs its tests

## Time, site and passes

- **A time** is typed in UTC, unless *Local time* is on, as `2008-09-23 12:00:00`, with the seconds optional, and taken at Enter or *Show*. *Now* reads the clock once. One that doesn't exist, or is over 30 days from the epoch, is refused with the reason, and the time shown stays.
- **A lap** starts from the chosen time or pass, and may run past that limit. *Back to epoch*, or a new set, returns to the epoch.
- **One time gives one position.** So every time but the epoch is a whole UTC second, even in flight. The epoch keeps its fraction of a second, and typing it as it's shown gives a time that's said to be less than 1 s from it.
- **The ellipse drifts,** and keeps its size and shape. At t days after the epoch, with k = 270° × 0.00108263 × n × (R / (a(1 − e²)))², Ω gains −2kt cos i, ω gains kt(5 cos²i − 1), and M gains 360° × (nt + dt²), where d is the decay field. An orbit that's flagged as inside the Earth has neither drift nor decay. The picture and its labels show the time shown, while the ruler and *Copy lines* keep the epoch's values.
- **A site** is a latitude and a longitude in decimal degrees, at sea level on WGS 84's ellipsoid. It and the lowest elevation outlast a new set. A bad value is named, and nothing that depends on it is shown, so a bad lowest elevation leaves the look angles.
- **A pass** is an unbroken run of whole UTC seconds at or above the lowest elevation. Its highest second is the earliest of any that tie.
- **The list** covers 72 hours from the time typed, Now or the epoch, with both ends included, and stops at the 30-day limit. A pass is "already up" or "still up" only if it goes on beyond the list, and its highest second is the highest within the list. A flagged orbit gets no passes or look angles.
- **The search runs in a worker,** and takes about half a second on a desktop. Until it ends, the last list is dimmed and marked "Searching…", unless that was another set's.
- **Choosing a pass** shows its highest second, and draws its track on the sky chart, which has north up and east to the right, as a map does. If a slider or the site then changes the list, the time stays, and the chart has whichever pass holds that second, if any does.

## Coming down

- **The lines can't settle when a satellite falls,** so the page uses one simple rule. With a positive decay d, it's down from the first whole UTC second when n + 2dt reaches 17.04364 rev/day, which is ground level.
- **If that's within 30 days of the epoch,** a warning gives that second, by the time shown and above the list, whatever time is chosen. It follows the sliders and hides no other, and the position and the passes are still worked out as above. While a slider's new list is searched for, the last one isn't left without its warning. An orbit that's flagged as inside the Earth doesn't get it.
- **Having no warning doesn't mean that it stays up.** Drag grows as a satellite sinks, and the rule leaves out both that and the eccentricity. So it may be down much sooner than the rule says.

## Local time

- **The switch** is off at first, and outlasts a new set. While it's on, times are written and read in the device's time zone, whatever the site, each with the offset that the zone has at that second. If the device changes zone, the page follows in about a second. The ruler, the explanation of the epoch and *Copy lines* stay in UTC.
- **The zone is named** by the box and by the list, as the browser spells it. If the browser has no name for it, they just say "local". The time shown, and the times in a refusal, are marked "local". A typed time may end in "local" too, and one that ends in "UTC" is read as UTC.
- **When the clocks go back,** a time that they show twice is written with its offset, as `2008-11-02 01:30:00 -05:00`, and can be typed that way. Without the offset it's refused, and both are offered, unless only one is within the 30 days. An offset that the zone doesn't have at that time is refused, and if the time is repeated, whichever of the two would be taken are offered. An offset in another form, such as `-5` or `-0500`, is refused with the right form.
- **When they go forward,** a time that they skip is refused. The 30 days and the 72 hours are time that passes, so a change of the clocks doesn't move their ends.
- **Switching** moves nothing, even in flight. If the box holds the chosen time, that's rewritten. Any other text is left as it was typed, to be read in the new zone, and its refusal goes unless it's still true there.

## Limits

- **The flag follows an ellipse of fixed size and a sphere,** and not SGP4 or the Earth's flattening. So an orbit that clears the sphere by under 10 km may be underground in SGP4 and get only the milder warning. One that's flagged near a pole may clear the real ground.
- **Nothing outlasts a reload.** Edited lines, a slider's changes, the time and the site are lost, and *Local time* is off again.
- **Passes are those of this model,** and not of SGP4. They haven't been compared with a real satellite's, and get worse with each day from the epoch.
- **Local time follows the browser's rules for the zone,** which may be out of date if a country has just changed its clocks.
- **There are no leap seconds,** so 23:59:60 is refused as no such time.
- **A short line with no run of spaces may be said to seem collapsed,** even if what it lost was a digit.
- **A line with no check digit is refused.**

## The rules that it keeps

The claims about the lines judge the code by tle/format.stet, a second description of the format that shares nothing with it. Both were written without the format's own documents to hand, so a mistake that's in both would pass.

Every proof stops short of the screen. No claim covers the shared state, the views, their wording or their styles, so it's only tested that the page hands the right set, time and site to the proved code, and shows each result. The flag, a failed check and a report of collapsed spaces are each looked for at ten screen sizes, with a mouse and with a touch screen. At four widths, screenshots show that none is transparent or wholly covered. At 27 widths, the panels are searched for text that's overprinted or cut off. At 22, the flag has to leave the globe and the N clear in the opening view.

**A line's check digit is its digit sum modulo ten, with minus signs counting as one.** A line that fails is still decoded, under a warning, since it may have been edited by hand. If the pair is refused for its numbers, the warning is shown with the refusal. No check is made until both lines fit their columns.
- Proved: once both lines fit, a line is listed as failing just when its last column isn't the last digit of that sum of the other 68, whether the pair is decoded or refused. One wrong digit always changes the sum's last digit.
- Proved: a slider's change touches only its field's columns and the check digit of line 2, gives a line that passes, and is refused if line 2 had failed.
- Only tested: that the warning and the ruler's cross are shown, for either line or both, and that the slider works at all, and writes the right number at every notch.

**Fields are read by column, and collapsed spaces are reported.** These proofs cover all that's in the box, apart from blank lines and trailing spaces. A *plain name* has under 30 digits, has no whole line 1 in it, and doesn't begin, after any indent, with a 1 or a 2 and a space.
- Proved: what's decoded is the last two lines, unchanged. Above them there's at most a name, which has under 30 digits, and isn't a whole line of elements, however it's spaced and however many of its fields are blank.
- Proved: two lines, alone or under a plain name, are decoded just when all 69 columns of each fit the format, they're about one satellite, and their numbers are in range. That takes in blank fields and two-digit exponents.
- Proved: of two lines, alone or under a plain name, a short one with no run of spaces is reported as collapsed, even if what it lost was a digit. It has to be printable ASCII and begin with its own number and a space, and line 1 has to have kept 30 digits or lost only spaces.
- Proved: a report of damaged lines names just those that don't fit, and a plain name above one whole line is reported as a single line. Reading never panics, and no two fields share a column.
- Only tested: which reason is given for any other refusal, naming other damage and its column, telling a name from a line that has lost digits, and the values on the ruler, including that a blank is never shown as a number. For the angles and the epoch, the number that some digits spell is proved, but choosing their columns and scaling them isn't.

**An orbit that passes inside the Earth is always flagged,** even if a check fails or a slider took it there. That's the ellipse at the epoch, so a satellite that decays into the ground days later isn't flagged, and has the next rule instead. A depth that would round to zero is given as "less than 0.1 km". In the picture, the buried stretch is red and labeled "underground", and is dashed where it's on the far side.
- Proved: for every set that can be decoded, an ellipse that comes within 6,378.137 km of the center is flagged, and one that clears that by more than a millimeter isn't. The proof runs from the characters in columns 27–33 and 53–63 of line 2, in whole numbers. Working out the ellipse and its flag never panics.
- Only tested: that the flag is shown, from under a millimeter deep to wholly inside the Earth, that it stays up while the page is used, that it's repeated beside the slider, that it agrees with the lowest altitude, and how the buried stretch is drawn. A panic in solving Kepler's equation would hide the flag, and it's only tested that Newton's method always settles.

**A satellite that's down within the 30 days, by the rule above, never has a position or a pass shown without the warning,** unless it's flagged instead.
- Proved: for every set that can be decoded, one that's down at any second of the 30 days is either flagged, or is given the first second at which it's down. No other set is given one, and nor is a flagged one. The proof runs from the characters in columns 34–43 of line 1 and 53–63 of line 2, in whole numbers.
- Only tested: reading the epoch that the days are counted from, that the warning is shown in both places with that second, that it follows the sliders and stays with an outdated list, and that it fits the ten screens without moving the slider.

**No pass of this model is missed or invented, even if it lasts one second.** Every whole second that the list covers is tried, so a rise that begins and ends between two of them isn't listed. The proofs cover the search, if it doesn't panic, and not the elevations that it's given.
- Proved: a second that the list covers is in a pass just when its elevation, before rounding, is at or above the lowest elevation. The passes are within the list's span and in order, with a gap between any two. No second of a pass is higher than its highest, and no earlier one is as high.
- Proved: the list covers every whole second of its 72 hours, up to 30 days after the epoch, and no other. It's marked as stopping at the limit just when that cuts it short.
- Only tested: that the elevations are right, that typing a second gives the elevation that the search saw, "already up" and "still up", that a flagged orbit or a bad value gives no list, that the list follows the sliders, and the sky chart.

**A time that's chosen is within 30 days of the epoch, and a site's angles are in range.**
- Proved: a typed time, in UTC or any zone, is only taken if it's within the 30 days. *Now* is taken just when it's within them.
- Proved: a latitude, a longitude or a lowest elevation is only taken if it's in the range that the page gives for it.
- Only tested: which second some text stands for, that a good time or angle is taken, that those ranges are right, the reasons for a refusal, and that a time has the same position whether it's typed, slid to or flown to.

**Local time changes only how times are written and read.** That's only tested, apart from one step. The offsets come from the browser, which no proof covers.
- Proved: given the seconds that a typed time could mean, one is picked just when it's the only one within the 30 days.
- Only tested: finding those seconds, and so refusing a time that the clocks skip or repeat, and writing a time so that it reads back as the same second. Finding and writing are tried around every change of every zone from 1957 to 2057, with Stet's copy of the tz database in the browser's place.
- Only tested: that what a refusal says of an offset is true, and that the times it offers are taken.
- Only tested: that switching moves nothing, that each time is marked as local or UTC, and that the page follows the device.

**No button replaces your own lines, or a slider's changes, without offering them back,** apart from *Undo changes*. That's only tested, with drawn runs of pastes and presses.

**Typing around the two lines keeps your place.**
- Proved: when the box can be decoded, the lines that are compared before and after a key are just the set's two.
- Only tested: that the page then keeps everything, and that it starts afresh if they differ.

Pasting, dragging, pinching, the wheel and the keys are only tested. Ctrl and the wheel, the screenshots, the dashes, the width of the list of passes and the searches for what's unreadable or covered are in test/screen.py, which needs Python 3 and Chromium. So does test/local_time.py, which sets the device's clock, moves its zone, and fits a long zone name to 13 widths, and test/touch.py, which swipes on two phones held sideways, and measures what's left to swipe on 70 touch screens. test/paper.py measures the contrast of all the text in the print styles, but where the sheets break has only been looked at.

Everything in floating point is only tested: the period, the altitudes, Kepler's equation, the drift, the position, the look angles and the drawing. So is the rule that at M = 0 all three anomalies are zero. Most of the expected figures come from a separate calculation of the same model. Four low orbits' positions at the epoch are within 20 km of SGP4's, as worked out from its formulas without their documents to hand. No high orbit has been compared.

## What it assumes

- The orbit is a two-body ellipse that drifts as above, and the Earth is a sphere with WGS 84's equatorial radius. Only the site is on the ellipsoid, and refraction is ignored. Element sets are fitted for SGP4, so positions are approximate. The satellite's latitude is geocentric, and near a pole the real ground is up to 21 km below the sphere. For a low orbit, SGP4's lowest point may be 10 km above or below this one. An orbit that dips under 100 km gets a warning of its own.
- It reads one set at a time, with or without a name. Blank lines and trailing spaces are ignored, but a leading space is reported.
- The second derivative, the drag term, the set number and the revolution number may each be wholly blank, and are then shown as "not given". The first two may also be five digits, a minus sign and a two-digit exponent, as in `87000-10`. A field that's only partly in one of those forms is judged by its usual one. An exponent of zero is shown with no sign.
- A line is never taken for a name if it has 30 digits, or if all of a line 1 is in it, spacing aside. Nor is one that begins, after any indent, with a 1 or a 2 and a space, and has five digits or is over half a line long. Above a pair, it's reported as a line too many.
- Years from 57 are in the 1900s. Day 0, and day 366 of a common year, roll into the year beside them. Catalog numbers may begin with a letter, and a launch may be padded with spaces.
- It refuses lines whose catalog numbers differ, an inclination over 180°, another angle over 360°, a day from 367 on, and a mean motion of zero.
- The examples are old sets, and no use for tracking. The coasts are a rough sketch.

## The code

In site/src, tle/ reads the text, orbit/ does the mechanics and finds the passes, picture/ turns an orbit into shapes, and words/ has the explanations. None of those has a var or a view. The shared state is in session.stet, clock.stet, observer.stet and forecast.stet, and the views are in views/.

It uses Stet's look, data_table, gestures, icons, toasts and tooltips. These parts were left:
- code_view's CodeField, since its Tab and Enter insert spaces, which moves this format's columns.
- zoomable, since a drag here turns the scene and doesn't pan it.
- tabs, for the six symbols, since a field that's selected on the ruler may be none of them.
