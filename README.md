# Orbit Lines Decoded

This is a web page for hobbyists who compute orbits. It decodes a satellite's two-line element set, shows what each field does to the orbit, and says when the satellite passes over you.

A two-line element set is the terse text in which satellite catalogs describe an orbit. Each of its two lines has 69 columns, and a number is known only by the columns that it's in. Together they give the orbit's size, shape and tilt, and the satellite's place on it, at one instant that's called the *epoch*.

## Try it

The page is written in Stet, and runs in your browser with no server behind it. To start it, run this in the project's folder, and open the address that it prints.

    stet run --watch

1. Copy these lines, which are the space station's from 2008, and paste them anywhere on the page.

```
1 25544U 98067A   08264.51782528 -.00002182  00000-0 -11606-4 0  2927
2 25544  51.6416 247.4627 0006703 130.5360 325.0288 15.72125391563537
```

2. A ruler now labels every column. Beside the picture, the period is 1 h 31 min 36 s, and the lowest and highest altitudes are 348.3 km and 357.3 km.
3. Under *From your site*, type `40.7` as the latitude and `-74` as the longitude, which is New York. The page lists 18 passes.
4. Choose *Pass 2*. The time shown moves to 2008-09-21 00:28:51 UTC, when that pass is highest. The station is then at an azimuth of 327.8° and an elevation of 50.3°, and its range is 461.4 km.

To find a pass that's still to come, paste a current set and press *Now*.

## What is proved, and what is only tested

What's proved holds for every input, while what's tested has held for the inputs that were tried. These commands check both. The second needs Chromium and Python 3.

    stet prove --thorough
    stet test --thorough --scripts

The proofs cover reading the lines, deciding on the warnings, searching for passes and keeping a time or an angle in range. They all stop short of the screen, so it's only tested that the page hands the right set, time and site to the proved code, and shows each result. The proofs about the lines judge the code by a second description of the format, in tle/format.stet. Both were written without the format's own documents to hand, so a mistake that's in both would pass.

**Check digits**
- It's proved that once both lines fit their columns, a line is listed as failing just when its check digit is wrong, whether the pair is decoded or refused. One wrong digit always changes the digit that's due.
- It's proved that a slider's change touches only its field's columns and the check digit of line 2, gives a line that passes, and is refused if line 2 had failed.
- It's only tested that the warning and the ruler's cross are shown, and that the slider works at all and writes the right number.

**Reading the lines.** These proofs cover all that's in the box, apart from blank lines and trailing spaces. A *plain name* has under 30 digits, has no whole line 1 in it, and doesn't begin, after any indent, with a 1 or a 2 and a space.
- It's proved that what's decoded is the last two lines, unchanged. Above them there's at most a name, which has under 30 digits and isn't a whole line of elements, however it's spaced and however many of its fields are blank.
- It's proved that two lines, alone or under a plain name, are decoded just when all their columns fit the format, they're about one satellite, and their numbers are in range.
- It's proved that if one of those two is short and has no run of spaces, it's reported as collapsed. It has to be printable ASCII and begin with its own number and a space, and line 1 has to have kept 30 digits or lost only spaces.
- It's proved that a report of damaged lines names just those that don't fit, and that a plain name above one whole line is reported as a single line. Reading never panics, and no two fields share a column.
- It's proved that when the box can be decoded, the lines that are compared before and after a key are just the set's two. What the page then keeps or starts afresh is only tested.
- The reason for any other refusal is only tested, as are naming other damage, telling a name from a line that has lost digits, and the values on the ruler. For the angles and the epoch, the number that some digits spell is proved, but choosing their columns and scaling them isn't.

**An orbit that passes inside the Earth**
- It's proved, from the characters of any set that can be decoded, that an ellipse that comes within 6,378.137 km of the center is flagged, and that one that clears that by more than a millimeter isn't. Working out the orbit and its flag never panics.
- It's only tested that the flag is shown and stays up, that it agrees with the lowest altitude, and how the buried stretch is drawn. A panic in solving Kepler's equation would hide the flag, and it's only tested that Newton's method always settles.

**A satellite that comes down**
- It's proved, again from the characters, that a set that's down within 30 days is either flagged or given the first second at which it's down. No other set is given one, and nor is a flagged one.
- Reading the epoch that the days are counted from is only tested, as is showing the warning.

**Passes.** These proofs cover the search, if it doesn't panic, and not the elevations that it's given.
- It's proved that no pass is missed or invented, even if it lasts one second. A second that the list covers is in a pass just when its elevation, before rounding, is at or above the lowest elevation. The passes are in order and within the list's span, with a gap between any two, and no second of a pass is higher than its highest, or earlier and as high.
- It's proved that the list covers every whole second of its 72 hours, up to 30 days after the epoch, and no other. It's marked as stopping at that limit just when that cuts it short.
- The rest is only tested, including that typing a second gives the elevation that the search saw, "already up" and "still up", when there's no list, and the sky chart.

**Times and sites**
- It's proved that a typed time, in any zone, is only taken if it's within 30 days of the epoch, and that *Now* is taken just when it is. Of the seconds that a local time could mean, one is picked just when it's the only one within them.
- It's proved that a latitude, a longitude or a lowest elevation is only taken if it's in the range that the page gives for it.
- It's only tested that those ranges are right, that a good time or angle is taken, which second some text stands for, and what a refusal says.
- The rest of local time is only tested too. The offsets come from the browser, and the tests of changing clocks put Stet's copy of the tz database in its place.

**Everything in floating point is only tested.** That's the period, the altitudes, Kepler's equation, the drift, the position, the look angles and the drawing. Most of the expected figures come from a separate calculation of the same model. Four low orbits' positions at the epoch are within 20 km of those of SGP4, the model that element sets are made for, as worked out from its formulas without their documents to hand. No high orbit has been compared.

**The controls and the looks are only tested.** That takes in pasting, *Bring them back*, dragging, the keys, printing, and that warnings and text can be read on small and large screens. Where printed sheets break has only been looked at.

## The rules in detail

### The lines

- The page reads one set at a time, with or without a name. Blank lines and trailing spaces are ignored, but a leading space is reported.
- Fields are read by column, so collapsed spaces are reported and never guessed around.
- A line's check digit is its digit sum modulo ten, with minus signs counting as one. No check is made until both lines fit their columns, so a line with no check digit is refused. A line that fails is still decoded, under a warning, since it may have been edited by hand. If the pair is refused for its numbers, the warning is shown with the refusal.
- The page refuses lines whose catalog numbers differ, an inclination over 180°, another angle over 360°, a day from 367 on, and a mean motion of zero.
- The ruler restores the implied points, exponents and centuries in yellow. Years from 57 are in the 1900s. Day 0, and day 366 of a common year, roll into the year beside them. Catalog numbers may begin with a letter, and a launch may be padded with spaces.
- The second derivative, the drag term, the set number and the revolution number may each be wholly blank, and are then shown as "not given", never as a number. The first two may also be five digits, a minus sign and a two-digit exponent, as in `87000-10`. A field that's only partly in one of those forms is judged by its usual one. An exponent of zero is shown with no sign.
- A line is never taken for a name if it has 30 digits, or if all of a line 1 is in it, spacing aside. Nor is one that begins, after any indent, with a 1 or a 2 and a space, and has five digits or is over half a line long. Above a pair, it's reported as a line too many.

### Changing the set

- The slider, *Try another value*, rewrites the line on the ruler, check digit and all, and leaves what you pasted alone.
- Typing that leaves both lines as they were, such as a trailing space, a blank line or a new name, keeps the time, its box, the pass, the lap, the sliders' changes and the picture's view. If it makes a line too many, all but the view are back once that's gone. Any other edit, or a paste of several lines, counts as a new set.
- A new set returns to the epoch. The site, the lowest elevation and *Local time* outlast it.
- When a paste, an example or *Clear* replaces your own lines, or anything but *Undo changes* drops a slider's changes, a toast offers *Bring them back* for ten seconds. What that replaces is offered back in its turn, unless it's an untouched example or an empty box.

### The picture, and printing

- Selecting a field explains it. The six that make the orbit, and the epoch, light up in the picture, and *Face on* shows the selected angle at its true size. On a phone, the label is under the picture.
- Dragging or the arrow keys turn the picture. A pinch, Ctrl and the wheel, or + and − zoom it.
- On a short touch screen, the picture and the list of passes shrink, so that a swipe scrolls the page from at least a fifth of the screen.
- The page prints dark on white, with backgrounds on or off, and with the whole list of passes.

### The orbit

- The orbit is a two-body ellipse that drifts, and keeps its size and shape. At t days after the epoch, with k = 270° × 0.00108263 × n × (R / (a(1 − e²)))², Ω gains −2kt cos i, ω gains kt(5 cos²i − 1), and M gains 360° × (nt + dt²), where d is the decay field.
- Kepler's equation is worked through to a position at the time shown. At M = 0, all three anomalies are zero. The satellite's latitude is geocentric.
- The picture and its labels show the time shown, while the ruler and *Copy lines* keep the epoch's values.
- An orbit whose ellipse at the epoch passes inside the Earth is always flagged, even if a check fails or a slider took it there, and the flag is repeated beside the slider. In the opening view, it leaves the globe and the N clear. A depth that would round to zero is given as "less than 0.1 km". In the picture, the buried stretch is red and labeled "underground", and is dashed where it's on the far side.
- A flagged orbit has no drift, decay, passes or look angles, and gets no warning of a fall.
- An orbit that clears the ground, but dips under 100 km, gets a milder warning.
- With a positive decay, a satellite is down from the first whole UTC second when n + 2dt reaches 17.04364 rev/day, which is ground level. If that's within 30 days of the epoch, a warning of the fall gives that second, by the time shown and above the list, whatever time is chosen. The position and the passes are still worked out, but are never shown without it, even while a slider's new list is searched for. It follows the sliders, doesn't shift them on the screen, and hides no other warning.

### The time

- A time is typed as `2008-09-23 12:00:00`, with the seconds optional, and is taken at Enter or *Show*. It's in UTC unless *Local time* is on. *Now* reads the clock once, and *Back to epoch* returns to the epoch.
- A time that doesn't exist, or is over 30 days from the epoch, is refused with the reason, and the time shown stays.
- *Fly a lap* moves the satellite and its anomalies on from the chosen time or pass, and may run past that limit.
- One time gives one position, whether it's typed, slid to or flown to. So every time but the epoch is a whole UTC second, even in flight. The epoch keeps its fraction of a second, and typing it as it's shown gives a time that's said to be less than 1 s from it.

### The site and its passes

- A site is a latitude and a longitude in decimal degrees, at sea level on WGS 84's ellipsoid. The look angles are the satellite's azimuth, elevation and range from there. A bad value is named, and nothing that depends on it is shown, so a bad lowest elevation leaves the look angles.
- A pass is an unbroken run of whole UTC seconds at or above the lowest elevation, so a rise that begins and ends between two of them isn't listed. Its highest second is the earliest of any that tie.
- The list covers 72 hours from the time typed, *Now* or the epoch, with both ends included, and stops at the 30-day limit. A pass is "already up" or "still up" only if it goes on beyond the list, and its highest second is the highest within the list.
- The list follows the sliders and the site. The search runs in a worker, and takes about half a second on a desktop. Until it ends, the last list is dimmed and marked "Searching…", unless that was another set's.
- Choosing a pass shows its highest second, and draws its track on the sky chart, which has north up and east to the right, as a map does. If a slider or the site then changes the list, the time stays, and the chart has whichever pass holds that second, if any does.

### Local time

- The switch is off at first, and changes only how times are written and read. While it's on, they're in the device's time zone, whatever the site, each with the offset that the zone has at that second. If the device changes zone, the page follows in about a second. The ruler, the explanation of the epoch and *Copy lines* stay in UTC.
- The zone is named by the box and by the list, as the browser spells it. If the browser has no name for it, they just say "local". The time shown, and the times in a refusal, are marked "local". A typed time may end in "local" too, and one that ends in "UTC" is read as UTC.
- When the clocks go back, a time that they show twice is written with its offset, as `2008-11-02 01:30:00 -05:00`, and can be typed that way. Without the offset it's refused, and both are offered, unless only one is within the 30 days.
- An offset that the zone doesn't have at that time is refused, and if the time is repeated, whichever of the two would be taken are offered. An offset in another form, such as `-5` or `-0500`, is refused with the right form.
- When the clocks go forward, a time that they skip is refused. The 30 days and the 72 hours are time that passes, so a change of the clocks doesn't move their ends.
- Switching moves nothing, even in flight. If the box holds the chosen time, that's rewritten. Any other text is left as it was typed, to be read in the new zone, and its refusal goes unless it's still true there.

## Limits

- The model isn't SGP4, so positions and passes are approximate, and get worse with each day from the epoch. The passes haven't been compared with a real satellite's, and refraction is ignored.
- Except for the site, the Earth is a sphere with WGS 84's equatorial radius. Near a pole the real ground is up to 21 km below that, so an orbit that's flagged there may clear it. SGP4's lowest point for a low orbit may be 10 km above or below this one, so an orbit that gets only the milder warning may be underground in SGP4.
- The lines can't settle when a satellite falls, so having no warning doesn't mean that it stays up. Drag grows as a satellite sinks, and the rule leaves out both that and the eccentricity, so it may be down much sooner.
- Nothing is saved. After a reload, edited lines, a slider's changes, the time and the site are lost, and *Local time* is off again.
- Local time follows the browser's rules for the zone, which may be out of date if a country has just changed its clocks.
- There are no leap seconds, so 23:59:60 is refused as no such time.
- A short line with no run of spaces may be said to seem collapsed, even if what it lost was a digit.
- Any two lines that are pasted into another box, such as Latitude, replace the set.
- A pass's time can't be selected by itself.
- A light high-contrast theme hides the selected value, and makes the orbit faint.
- The examples are old sets, and no use for tracking. The coasts are a rough sketch.
- Stet's pages are experimental, and this one has only been tried in Chromium.

## The code

In site/src, tle/ reads the lines, orbit/ does the mechanics and finds the passes, picture/ turns an ellipse into shapes, and words/ has the explanations, and writes and reads times. None of those has a var or a view. The shared state is in session.stet, clock.stet, observer.stet and forecast.stet, and the views are in views/.

tle/format.stet, the other spec functions and the tests' slow models look like copies of the code on purpose. Keep them apart from it, so that one slip can't change both.

Tests sit beside what they test, and share samples.tests and views/helpers.tests. Those of pasting, typing in the box and bringing back are all in session.tests. The scripts in test/ try what a page test can't, in the built site, and share driver.py and page.py.

The page uses Stet's look, data_table, gestures, icons, toasts and tooltips. It leaves out three other parts.
- code_view's CodeField inserts spaces at Tab and Enter, which would move this format's columns.
- zoomable pans a scene, but a drag here turns it.
- tabs doesn't suit the six symbols, since a field that's selected on the ruler may be none of them.
