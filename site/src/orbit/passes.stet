// When the satellite is above a site. Every second is tried, so no pass is too short to be found.
import ./ellipse { Ellipse }
import ./instant { Instant }
import ./position { Position }
import ./site { Look, Site }

pub const hours = 72

// `orbit` is the ellipse at the epoch, and `lowest` is the least elevation that counts.
pub data Search { orbit: Ellipse, site: Site, lowest: F64, from: Instant }

// These are whole UTC seconds, and a span or a pass includes both its first and its last.
pub data Span { first: Int, last: Int, stops_at_limit: Bool }
pub data Pass { first: Int, highest: Int, last: Int }

pub fn Pass.has(self, second: Int) -> Bool { @first <= second <= @last }

// This is what the page shows when that second is typed.
pub fn Search.look(self, second: Int) -> Look {
  @site.look(Position(@orbit, Instant.second(second).seconds_after(@orbit.epoch)))
}

fn Search.elevation(self, second: Int) -> F64 { @look(second).elevation }

fn Search.is_up(self, second: Int) -> Bool { @elevation(second) >= @lowest }

pub fn Search.span(self) -> Span {
  (first, end) = match @from {
    :epoch => (@orbit.epoch.micros().ceil_div(1_000_000), @orbit.epoch.seconds() + hours * 3600)
    :second(second) => (second, second + hours * 3600)
  }

  limit = instant.latest(@orbit.epoch)
  Span { first, last: min(end, limit), stops_at_limit: end > limit }
}

// A pass that rises at the span's very first second is whole, and isn't "already up".
pub fn Search.is_already_up(self, pass: Pass) -> Bool { @is_up(pass.first - 1) }

pub fn Search.is_still_up(self, pass: Pass) -> Bool { @is_up(pass.last + 1) }

pub fn find(search: Search) -> List<Pass> {
  span = search.span()
  var passes = List<Pass>(), peak = 0.0
  for second in span.first..=span.last {
    elevation = search.elevation(second)
    if not (elevation >= search.lowest) { continue }
    if passes.is_empty() or passes[passes.size - 1].last < second - 1 {
      passes.push(Pass { first: second, highest: second, last: second })
      peak = elevation
    } else {
      edit pass = passes[passes.size - 1]
      pass.last = second
      if elevation > peak { (pass.highest, peak) = (second, elevation) }
    }
  }

  passes
}
