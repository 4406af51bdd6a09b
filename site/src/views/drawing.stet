// The inside of the picture's <svg>. Flat shapes go under the globe, and then over it where they're
// in front.
import ../orbit/earth
import ../orbit/plane { Point }
import ../orbit/position { Position }
import ../orbit/site { Site }
import ../picture/camera { Lens }
import ../picture/highlight
import ../picture/land
import ../picture/paths { Split }
import ../picture/scene { Shape }
import ../tle/layout { Field }
import ../words/names

pub view Drawing(position: Position, is_flagged: Bool, site: Site?, selected: Field, lens: Lens) {
  live shapes = scene.backdrop(position.ellipse, is_flagged) + highlight.shapes(position, selected)
  live globe_radius = earth.radius * lens.scale
  live satellite = lens.project(position.point)

  <defs>
    <clipPath id="globe"><circle r={@globe_radius}/></clipPath>
    <radialGradient id="ocean" cx="0.36" cy="0.3" r="0.8">
      <stop offset="0" stop-color="#1d4f94"/>
      <stop offset="1" stop-color="#081833"/>
    </radialGradient>
  </defs>
  <g class={names.tone(selected)}>
    for index, shape in @shapes key index { <UnderGlobe shape={shape} lens={lens}/> }
    <circle class="air" r={@globe_radius * 1.016}/>
    <circle class="globe" r={@globe_radius} fill="url(#ocean)"/>
    <path
      class="land"
      stroke-width={@globe_radius * 0.032}
      d={paths.dots(lens, land.dots(position.earth_rotation))}
    />
    for index, shape in @shapes key index { <OverGlobe shape={shape} lens={lens}/> }
    if site is some(place) {
      <SiteMark point={place.up(position.earth_rotation) * earth.radius} lens={lens}/>
    }
    for index, shape in scene.satellite(position.point) key index {
      <OverGlobe shape={shape} lens={lens}/>
    }
    <circle
      class="satellite"
      class.behind={lens.hides(position.point)}
      cx={@satellite.x}
      cy={@satellite.y}
      r="5.5"
    />
  </g>
}

view UnderGlobe(shape: Shape, lens: Lens) {
  if shape.mark is :fan(rim) {
    <path class="area {shape.class}" d={paths.fan(lens, rim)}/>
  }
  if shape.mark is :patch(corners) and lens.depth(corners[0]) < 0.0 {
    <path class="area {shape.class}" d={paths.polygon(lens, corners)}/>
  }
}

view OverGlobe(shape: Shape, lens: Lens) {
  match shape.mark {
    :curve(points) => <Curve kind={shape.class} split={paths.curve(lens, points)}/>
    :tunnel(points) => <Curve kind={shape.class} split={paths.tunnel(lens, points)}/>
    :fan(rim) => <path
      class="area {shape.class}"
      clip-path="url(#globe)"
      d={paths.near_fan(lens, rim)}
    />
    :patch(corners) => {
      if lens.depth(corners[0]) >= 0.0 {
        <path class="area {shape.class}" d={paths.polygon(lens, corners)}/>
      }
    }
    :dots(points) => <path class="dots {shape.class}" d={paths.dots(lens, points)}/>
    :label(point, text) => <Label kind={shape.class} point={point} text={text} lens={lens}/>
  }
}

// The globe is a sphere, so the site is drawn on that, at its latitude on the map. Its label is on
// the inner side, out of the way of a satellite that's overhead.
view SiteMark(point: Point, lens: Lens) {
  at = lens.project(point)

  <circle class="site" class.behind={lens.hides(point)} cx={at.x} cy={at.y} r="4.5"/>
  <text
    class="label site"
    class.behind={lens.hides(point)}
    x={at.x}
    y={at.y}
    dy={if at.y < 0.0 { "1.3em" } else { "-0.7em" }}
  >
    "site"
  </text>
}

view Curve(kind: Literal, split: Split) {
  <path class="curve behind {kind}" d={split.hidden}/>
  <path class="curve seen {kind}" d={split.seen}/>
}

// A label stands off from its point, away from the Earth, and further if it's long.
view Label(kind: Literal, point: Point, text: Str, lens: Lens) {
  at = lens.project(point)
  away = at.normalize_or_zero()

  <text
    class="label {kind}"
    class.behind={lens.hides(point)}
    x={at.x}
    y={at.y}
    style.--stand-off="{away.x * (0.7 + 0.28 * F64(text.char_count()))}em"
    dy="{(away.y * 1.1 + 0.35).to_fixed(2)}em"
  >
    {text}
  </text>
}
