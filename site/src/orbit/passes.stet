// When the satellite is above a site. Every second is tried, so no pass is too short to be found.
import ./instant { Instant }
import ./orbit { Orbit }
import ./position { Position }
import ./site { Look, Site }
import ./time_limit

pub const hours = 72

// `lowest` is the least elevation that counts.
pub data Search { orbit: Orbit, site: Site, lowest: F64, from: Instant }

// These are whole UTC seconds, and a span or a pass includes both its first and its last.
pub data Span { first: Int, last: Int, stops_at_limit: Bool }
pub data Pass { first: Int, highest: Int, last: Int }

pub fn Pass.has(self, second: Int) -> Bool { @first <= second <= @last }

// This is what the page shows when that second is typed.
pub fn Search.look(self, second: Int) -> Look {
  @site.look(Position(@orbit, Instant.second(second).seconds_after(@orbit.epoch)))
}

fn Search.elevation(self, second: Int) -> F64 { @look(second).elevation }

fn Search.is_up(self, second: Int) -> Bool { @elevation(second) >= @lowest }

pub fn Search.span(self) -> Span {
  // It has just the seconds of the 72 hours that aren't over 30 days after the epoch.
  spec start = if @from is :second(second) { second * 1_000_000 } else { @orbit.epoch.micros() }
  spec finish = start + 259_200_000_000
  spec furthest = @orbit.epoch.micros() + 2_592_000_000_000
  claim every second: Int {
    (result.first <= second <= result.last)
      == (start <= second * 1_000_000 <= min(finish, furthest))
  }

  claim result.stops_at_limit == ((result.last + 1) * 1_000_000 <= finish)

  (first, end) = match @from {
    :epoch => (@orbit.epoch.micros().ceil_div(1_000_000), @orbit.epoch.seconds() + hours * 3600)
    :second(second) => (second, second + hours * 3600)
  }

  limit = time_limit.latest(@orbit.epoch)
  Span { first, last: min(end, limit), stops_at_limit: end > limit }
}

// A pass that rises at the span's very first second is whole, and isn't "already up".
pub fn Search.is_already_up(self, pass: Pass) -> Bool { @is_up(pass.first - 1) }

pub fn Search.is_still_up(self, pass: Pass) -> Bool { @is_up(pass.last + 1) }

pub fn find(search: Search) -> List<Pass> {
  spec whole = search.span()

  // No pass is missed or invented.
  claim every second in whole.first..=whole.last {
    result.any(pass => pass.first <= second <= pass.last)
      == (search.look(second).elevation >= search.lowest)
  }

  claim are_in_order(result, whole.first, whole.last)

  // No second of a pass is higher than its highest, and no earlier one is as high.
  claim every pass in result {
    every second in pass.first..=pass.last {
      search.look(second).elevation <= search.look(pass.highest).elevation
        and (second >= pass.highest
          or search.look(second).elevation < search.look(pass.highest).elevation)
    }
  }

  span = search.span()
  var elevations = List<F64>()
  for second in span.first..span.last + 1 {
    invariant elevations.size == second - span.first
    invariant every done in span.first..second {
      search.look(done) returns _
        and identical(elevations[done - span.first], search.look(done).elevation)
    }

    elevations.push(search.elevation(second))
  }

  runs(elevations, span.first, search.lowest)
}

// There's a gap between any two passes, so none is split in two.
spec fn are_in_order(passes: [Pass], first: Int, last: Int) -> Bool {
  (every pass in passes { first <= pass.first <= pass.highest <= pass.last <= last })
    and every later in 0..passes.size {
      every earlier in 0..later { passes[earlier].last + 1 < passes[later].first }
    }
}

spec fn is_highest(pass: Pass, elevations: [F64], start: Int) -> Bool {
  top = elevations[pass.highest - start]
  every second in pass.first..=pass.last {
    elevations[second - start] <= top
      and (second >= pass.highest or elevations[second - start] < top)
  }
}

// There's an elevation for each second from `start` on.
fn runs(elevations: [F64], start: Int, lowest: F64) -> List<Pass> {
  claim every second in start..start + elevations.size {
    result.any(pass => pass.first <= second <= pass.last) == (elevations[second - start] >= lowest)
  }

  claim are_in_order(result, start, start + elevations.size - 1)
  claim every pass in result { is_highest(pass, elevations, start) }

  var passes = List<Pass>()
  for index, elevation in elevations {
    invariant are_in_order(passes, start, start + index - 1)

    if not (elevation >= lowest) { continue }
    second = start + index
    if passes.is_empty() or passes[passes.size - 1].last < second - 1 {
      passes.push(Pass { first: second, highest: second, last: second })
    } else {
      edit pass = passes[passes.size - 1]
      pass.last = second
      if elevation > elevations[pass.highest - start] { pass.highest = second }
    }
  }

  passes
}

expect runs([10.0, 9.0, 11.0, 12.0, 12.0, 10.0, 12.0], 100, 10.0)
  == [Pass { first: 100, highest: 100, last: 100 }, Pass { first: 102, highest: 103, last: 106 }]
