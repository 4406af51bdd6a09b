import widgets/toasts
import widgets/tooltips
import ./clock
import ./orbit/orbit { Orbit }
import ./orbit/position { Position }
import ./session
import ./tle/element_set { ElementSet }
import ./tle/layout { Row }
import ./tle/paste { Satellite }
import ./views/inspector { Inspector }
import ./views/paste_box { PasteBox }
import ./views/refusal { Refusal }
import ./views/ruler { Ruler }
import ./views/sky { Sky }
import ./views/summary { Summary }
import ./views/viewer { Viewer }
import ./views/warnings { FailedChecks }
import ./views/whereabouts { Whereabouts }

// Several lines replace what's in the box, wherever they're pasted. Less than that is an edit.
fn take_paste(event: TextEvent) {
  // The box shows every line ending as a line feed, and what's read has to match it.
  text = event.text.replace("\r\n", "\n").replace("\r", "\n")
  if text.is_blank() or (event.in_text_field and not text.trim().has('\n')) { return }
  event.prevent_default()
  session.fill_box(text)
}

view Page() {
  <main class="dark" on.paste={take_paste(event)}>
    <header class="masthead">
      <hgroup>
        <h1>"Orbit Lines " <em>"Decoded"</em></h1>
        <p>
          "Paste a satellite’s two-line element set, then pick any field to see what it does to the orbit. "
          <em>"Yellow"</em>" marks what the lines only imply."
        </p>
      </hgroup>
      <PasteBox/>
    </header>
    match session.reading {
      :decoded(satellite) => {
        if session.set_in_force is some(set) { <Decoded satellite={satellite} set={set}/> }
      }
      :refused(problem) => <Refusal problem={problem}/>
    }
    <toasts.ToastList/>
    <tooltips.Tooltips/>
  </main>
}

// `satellite` is as it was pasted, and `set` has the sliders' changes.
view Decoded(satellite: Satellite, set: ElementSet) {
  live orbit = Orbit(set)
  live shown = clock.start.after_laps(clock.laps, @orbit.period_seconds, @orbit.epoch)
  live position = Position(@orbit, @shown.seconds_after(@orbit.epoch))

  <section class="panel rulers" aria-label="The lines, column by column">
    for row in Row.all {
      <Ruler row={row} text={set.line(row).text()} set={copy set}/>
    }
  </section>
  <FailedChecks set={set}/>
  <div class="stage">
    <Viewer
      name={satellite.title()}
      as_pasted={Orbit(satellite.set).at_epoch}
      orbit={@orbit}
      shown={@shown}
      position={@position}
    />
    <div class="beside">
      <Inspector set={set} field={session.selected}/>
      <Summary orbit={@orbit}/>
    </div>
  </div>
  <Sky set={set} orbit={@orbit} position={@position}/>
  <Whereabouts orbit={@orbit} position={@position}/>
}
