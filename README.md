# Orbit Lines Decoded

A page that decodes a satellite's two-line element set, and shows what each field does to its orbit.

Paste a set anywhere on the page, or choose an example. A ruler numbers every column, and restores the implied points, exponents and centuries in yellow. Below it are the period, the lowest and highest altitudes, and Kepler's equation, worked through to a position at the epoch.

- **Select a field** to have it explained. The six that make the orbit, and the epoch, light up in the picture.
- **Drag the picture** to turn it, or use the arrow keys. Pinch, Ctrl and the wheel, or + and − zoom it. *Face on* shows the selected angle at its true size.
- **Try another value** with the slider. That rewrites the line on the ruler, check digit and all, and leaves what you pasted alone.
- **Fly a lap** to watch the satellite and its anomalies move.

It's written in Stet, whose pages are experimental, and has only been tried in Chromium. It has no server, and saves nothing.

    stet run --watch                # serves the page
    stet prove --thorough           # proves its claims
    stet test --thorough --scripts  # runs its tests

## The rules that it keeps

No claim covers what a view draws, so it's only tested that the page shows each of these results.

**A line's check digit is its digit sum modulo ten, with minus signs counting as one.** A line that fails is still decoded, under a warning, since it may have been edited by hand.
- Proved: a line passes just when its last column is that sum of the other 68, and one wrong digit always changes the sum's last digit.
- Proved: rewriting a field changes only its columns and the check digit, gives a line that passes, and is refused for a line that had failed. That the slider writes the right number is only tested, at every notch.

**Fields are read by column, and collapsed spaces are reported.**
- Proved: two lines are decoded only if each has 69 columns that fit the format's pattern, and what's decoded is those lines unchanged. No two fields share a column.
- Only tested: the pattern itself, that good sets are accepted, finding the two lines in what's pasted, turning digits into values, and naming the kind of damage.

**An orbit that passes inside the Earth is always flagged,** even if a check fails or a slider took it there.
- Proved: for every eccentricity and mean motion that can be decoded, an ellipse that comes within 6,378.137 km of the center is flagged, and one that clears that by more than a millimeter isn't. It's decided in whole numbers, from columns 27–33 and 53–63 of line 2.
- Only tested: turning those columns' digits into numbers, and that the flag agrees with the lowest altitude that's shown.

Everything in floating point is only tested: the period, the altitudes, Kepler's equation, the position and the drawing. Most of the expected figures come from a separate calculation of the same model. Nothing has been tested against SGP4.

## What it assumes

- The orbit is a fixed two-body ellipse, and the Earth is a sphere with WGS 84's equatorial radius. Element sets are fitted for SGP4, so positions are approximate. Latitudes are geocentric, and near a pole the real ground is up to 21 km below the sphere. An orbit that dips under 100 km gets a warning of its own.
- It reads one set at a time, with or without a name. Blank lines and trailing spaces are ignored, but a leading space is reported.
- Years from 57 are in the 1900s. Day 0, and day 366 of a common year, roll into the year beside them. Catalog numbers may begin with a letter.
- It refuses lines about two satellites, an inclination over 180°, another angle over 360°, a day from 367 on, and a mean motion of zero.
- The examples are old sets, and no use for tracking. The coasts are a rough sketch.

## The code

In site/src, tle/ reads the text, orbit/ does the mechanics, picture/ turns an orbit into shapes, and words/ has the explanations. None of those has a var or a view. The shared state is in session.stet and clock.stet, and the views are in views/.

It uses Stet's look, data_table, gestures, icons, toasts and tooltips. These parts were left:
- code_view's CodeField, since its Tab and Enter insert spaces, which moves this format's columns.
- zoomable, since a drag here turns the scene and doesn't pan it.
- tabs, for the six symbols, since a field that's selected on the ruler may be none of them.
