// The passes over the site. They're found on another core, so that the sliders stay smooth.
import worker
import ./clock
import ./observer
import ./orbit/orbit { Orbit }
import ./orbit/passes { Pass, Search }
import ./session
import ./tle/element_set { ElementSet }

pub data Forecast { search: Search, passes: List<Pass> }

// This is none unless there's an orbit that clears the Earth, a site and a lowest elevation.
pub live wanted = search_for(session.set_in_force)

// While a search is under way, this is still the answer to an earlier one.
pub var found: Forecast? = none

pub live is_outdated = @found?.search != @wanted

fn search_for(set: ElementSet?) -> Search? {
  orbit = Orbit(try set)
  if orbit.passes_inside_earth { return none }
  Search {
    orbit,
    site: try observer.place,
    lowest: try observer.lowest_elevation,
    from: clock.chosen,
  }
}

// A search isn't dropped when a slider moves on, or the list would wait for the drag to end.
task follow {
  run while @wanted is not none
  restart on session.lines_id

  @found = none
  loop {
    await until @is_outdated
    search = @wanted else return
    list = await worker.run(() => passes.find(search)) else passes.find(search)
    @found = Forecast { search, passes: list }
  }
}
