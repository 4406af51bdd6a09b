import ./tle/layout { Row }
import ./tle/paste { Satellite }
import ./views/paste_box { PasteBox }
import ./views/ruler { Ruler }

view Page() {
  <main class="dark">
    <header class="masthead">
      <hgroup>
        <h1>"Orbit Lines " <em>"Decoded"</em></h1>
        <p>
          "Paste a satellite’s two-line element set, then pick any field to see what it does to the orbit."
        </p>
      </hgroup>
      <PasteBox/>
    </header>
    if paste_box.reading is :decoded(satellite) { <Decoded satellite={satellite}/> }
  </main>
}

view Decoded(satellite: Satellite) {
  <section class="panel rulers" aria-label="The lines, column by column">
    for row in Row.all {
      <Ruler row={row} text={satellite.set.line(row).text()} set={satellite.set}/>
    }
  </section>
}
