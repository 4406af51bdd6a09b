import widgets/tooltips
import ./orbit/ellipse { Ellipse }
import ./orbit/position { Position }
import ./session
import ./tle/layout { Row }
import ./tle/paste { Satellite }
import ./views/inspector { Inspector }
import ./views/paste_box { PasteBox }
import ./views/refusal { Refusal }
import ./views/ruler { Ruler }
import ./views/summary { Summary }
import ./views/viewer { Viewer }
import ./views/warnings { ClearanceFlag, FailedChecks }

view Page() {
  <main class="dark">
    <header class="masthead">
      <hgroup>
        <h1>"Orbit Lines " <em>"Decoded"</em></h1>
        <p>
          "Paste a satellite’s two-line element set, then pick any field to see what it does to the orbit."
        </p>
      </hgroup>
      <PasteBox/>
    </header>
    match session.reading {
      :decoded(satellite) => <Decoded satellite={satellite}/>
      :refused(problem) => <Refusal problem={problem}/>
    }
    <tooltips.Tooltips/>
  </main>
}

view Decoded(satellite: Satellite) {
  live orbit = Ellipse(satellite.set)
  live position = Position(@orbit, 0.0)

  <section class="panel rulers" aria-label="The lines, column by column">
    for row in Row.all {
      <Ruler row={row} text={satellite.set.line(row).text()} set={satellite.set}/>
    }
  </section>
  <FailedChecks set={satellite.set}/>
  <ClearanceFlag orbit={@orbit}/>
  <div class="stage">
    <Viewer name={satellite.title()} orbit={@orbit} position={@position}/>
    <div class="beside">
      <Inspector set={satellite.set} field={session.selected}/>
      <Summary orbit={@orbit}/>
    </div>
  </div>
}
