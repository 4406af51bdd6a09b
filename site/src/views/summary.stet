// The figures that follow from the lines, though they aren't written there.
import ../orbit/orbit { Orbit }
import ../words/figures { kilometers }

pub view Summary(orbit: Orbit) {
  <section class="panel summary" aria-label="The size of the orbit">
    <dl class="figures">
      <Figure
        name="Period"
        value={figures.span(orbit.period_seconds)}
        source="1 day ÷ mean motion"
      />
      <Figure
        name="Semi-major axis"
        value={kilometers(orbit.at_epoch.semi_major_axis)}
        source="a = ∛(μ / n²)"
      />
      <Figure
        name="Lowest altitude"
        value={kilometers(orbit.at_epoch.lowest_altitude())}
        source="perigee, a(1 − e) − R"
      />
      <Figure
        name="Highest altitude"
        value={kilometers(orbit.at_epoch.highest_altitude())}
        source="apogee, a(1 + e) − R"
      />
    </dl>
  </section>
}

pub view Figure(name: Str, value: Str, source: Str = "") {
  <div>
    <dt>{name}</dt>
    <dd class="figure">{value}</dd>
    if not source.is_empty() { <dd class="source">{source}</dd> }
  </div>
}
