// The strip under the board, with a line of advice and the technician's tools.
import icons { Icon }
import ./advice
import ./pay
import ./tangle { panel_count }
import ./workbench

pub view Bench() {
  <footer class="bench">
    <Advice/>
    <div class="tools">
      <button on.click={workbench.erase()}><Icon name={icons.delete}/>"Erase"</button>
      <button class="probe" aria-pressed={workbench.is_probing} on.click={workbench.toggle_probe()}>
        <Icon name={icons.radar}/>
        "Trace a cable · ${pay.trace_price}"
      </button>
    </div>
  </footer>
}

view Advice() {
  live game = workbench.game
  live panel = workbench.pencil.panel
  live lit_count = @game.lit.count(word => word is not none)

  <div class="advice" role="status">
    if workbench.is_probing {
      <p class="probing">"Pick a letter on the left, or a blank on the right."</p>
      <small>"You’ll see where its cable runs. Press Trace again to keep your money."</small>
    } else if workbench.just_traced is some(link) {
      <p>{advice.describe_trace(@game, link)}</p>
      <small>{advice.needs(@game, @panel)}</small>
    } else if workbench.fault is some(fault) {
      <p class="fault">{advice.explain(fault, @game, @panel)}</p>
      <small>"Guessing is free. Try other letters, or another panel."</small>
    } else {
      <p>{advice.needs(@game, @panel)}</p>
      <small>
        if @lit_count > 0 { "{@lit_count} of {panel_count} panels lit. " }
        "Type a word that fits, or tap its letters on the left."
      </small>
    }
  </div>
}
