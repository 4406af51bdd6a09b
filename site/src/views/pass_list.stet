// The passes in order, any of which can be chosen.
import fields
import extra/data_table
import ../clock
import ../forecast { Forecast }
import ../orbit/orbit { Orbit }
import ../orbit/passes { Pass, Search }
import ../tle/layout { Row }
import ../words/figures { degrees }
import ../words/times
import ./warnings { Reentry }

pub view PassList(orbit: Orbit, failed_checks: [Row]) {
  // The last list stays up during a search, and has to keep its warning even if `orbit` has none.
  live warned_of = if orbit.down_by is none {
    forecast.found?.search.orbit else orbit
  } else {
    orbit
  }

  <div class="stack passes" aria-busy={forecast.is_outdated}>
    <h2>
      "Passes" if forecast.is_outdated { <small class="searching">"Searching…"</small> }
    </h2>
    for row in failed_checks {
      <p class="alert danger">"Line {row.number} fails its check, so don’t trust these passes."</p>
    }
    <Reentry orbit={@warned_of}/>
    if forecast.found is some(found) {
      span = found.search.span()
      <p class="count" role="status">
        if found.passes.is_empty() {
          "No passes"
        } else {
          {found.passes.size.with_noun("pass", "passes")}
        }
        " from {times.written(span.first, clock.zone)} to {times.written(span.last, clock.zone)} "
        "{times.zone_name(clock.zone)}."
        if span.stops_at_limit { " The list stops at the 30-day limit." }
      </p>
      if not found.passes.is_empty() { <PassTable found={found}/> }
    }
  </div>
}

pub data PassRow { number: Int }
pub PassRow is fields.Fields

view PassTable(found: Forecast) {
  live rows = List.filled_by(found.passes.size, index => PassRow { number: index + 1 })
  live columns = [
    data_table.column("number", "Pass", sortable: false, has_data: false),
    data_table.column("first", "First second", sortable: false, has_data: false),
    data_table.column("highest", "Highest", sortable: false, has_data: false),
    data_table.column("last", "Last second", sortable: false, has_data: false),
    data_table.column("peak", "Top elevation", sortable: false, numeric: true, has_data: false),
  ]
  live table = data_table.table(@rows, row => "{row.number}", @columns, query: data_table.Query {
    page_size: @rows.size,
  })

  <data_table.Table table={@table} label="Passes" class="pass-table">
    view cell(row, field) {
      pass = found.passes.get(row.number - 1) else return
      match field {
        "number" => <button
          class="link row-link"
          aria-current={clock.is_in_chosen(pass)}
          on.click={clock.choose_pass(pass.highest)}
        >
          "Pass {row.number}"
        </button>
        "first" => <Sighting
          search={found.search}
          second={pass.first}
          mark={if found.search.is_already_up(pass) { "already up" } else { "" }}
        />
        "highest" => <Sighting search={found.search} second={pass.highest}/>
        "last" => <Sighting
          search={found.search}
          second={pass.last}
          mark={if found.search.is_still_up(pass) { "still up" } else { "" }}
        />
        else => <strong>{degrees(found.search.look(pass.highest).elevation, 1)}</strong>
      }
    }
  </data_table.Table>
}

view Sighting(search: Search, second: Int, mark: Str = "") {
  written = times.written(second, clock.zone)

  <span class="sighting">
    <span class="stamp">
      for i, word in written.words().list() key i { <span>{word}</span> " " }
    </span>
    " "
    <small>"azimuth {figures.azimuth(search.look(second).azimuth)}"</small>
    if not mark.is_empty() { " " <span class="badge">{mark}</span> }
  </span>
}
