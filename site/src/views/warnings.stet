// What someone should know before they rely on a set that could be decoded.
import ../clock
import ../orbit/earth
import ../orbit/orbit { Orbit }
import ../tle/element_set { ElementSet }
import ../words/figures { kilometers, some_kilometers }
import ../words/problems
import ../words/times

pub view FailedChecks(set: ElementSet) {
  for row in set.failed_checks() {
    <p class="alert danger" role="alert">
      "{problems.describe_failed_check(set.line(row))} Don’t trust the figures below."
    </p>
  }
}

pub view ClearanceFlag(orbit: Orbit) {
  lowest = orbit.at_epoch.lowest_altitude()

  if orbit.passes_inside_earth {
    <p class="alert danger flag" role="alert">
      "This orbit passes inside the Earth. Its lowest point is {some_kilometers(-lowest)} underground."
    </p>
  } else if lowest < earth.edge_of_space {
    <p class="alert warning flag" role="alert">
      "This orbit dips into the atmosphere, to {kilometers(lowest)}, so it won’t last."
    </p>
  }
}

pub view Reentry(orbit: Orbit, ...p) {
  if orbit.down_by is some(second) {
    <p class="alert danger reentry" ...>
      "By its own decay, it will have come down by {times.marked(second, clock.zone)}, and maybe much sooner."
    </p>
  }
}
