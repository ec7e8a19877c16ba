// The strip under the board, with a line of advice and the technician's tools.
import icons { Icon }
import widgets/dialog
import ./advice
import ./board_view { focus_cursor }
import ./pay
import ./tangle { panel_count }
import ./workbench

pub view Bench() {
  <footer class="bench">
    <Advice/>
    <div class="tools">
      <PowerSwitch/>
      <button on.click={workbench.erase()}><Icon name={icons.delete}/>"Erase"</button>
      <button class="probe" aria-pressed={workbench.is_probing} on.click={workbench.toggle_probe()}>
        <Icon name={icons.radar}/>
        "Trace a cable · ${pay.trace_price}"
      </button>
    </div>
  </footer>
}

view PowerSwitch() {
  fn cut() {
    workbench.cut_power()
    focus_cursor()
  }

  if workbench.game.can_cut_power() {
    <button class="power" on.click={cut()}>
      <Icon name={icons.zap_off}/>
      "Cut the power"
    </button>
  } else if workbench.game.is_unpowered() {
    <button class="power" on.click={ask_to_restore()}>
      <Icon name={icons.zap}/>
      "Restore the power"
    </button>
  }
}

action ask_to_restore() {
  skip if running

  is_agreed = await dialog.confirm(
    "Restore the power?",
    detail: "You’ll give up the ${pay.power_off_bonus} bonus, and can’t cut the power in this job again.",
    accept: "Restore it",
    decline: "Keep it off",
    is_destructive: true,
  )
  if is_agreed {
    workbench.restore_power()
    focus_cursor()
  }
}

view Advice() {
  live game = workbench.game
  live panel = workbench.pencil.panel
  live lit_count = @game.lit.count(word => word is not none)

  <div class="advice" role="status">
    if workbench.is_probing {
      <p class="probing">"Pick a letter on the left, or a blank on the right."</p>
      <small>"You’ll see where its cable runs. Press Trace again to keep your money."</small>
    } else if workbench.probe is :just_traced(link) {
      <p>{advice.describe_trace(@game, link)}</p>
      <small>{advice.needs(@game, @panel)}</small>
    } else if workbench.fault is some(fault) {
      <p class="fault">{advice.explain(fault, @game, @panel)}</p>
      <small>"Guessing is free. Try other letters, or another panel."</small>
    } else if @game.is_unpowered() {
      <UnpoweredAdvice/>
    } else {
      <p>{advice.needs(@game, @panel)}</p>
      <small>
        if @lit_count > 0 { "{@lit_count} of {panel_count} panels lit. " }
        "Type a word that fits, or tap its letters on the left."
      </small>
    }
  </div>
}

view UnpoweredAdvice() {
  live review = workbench.review
  live panel = workbench.pencil.panel

  if not @review.clash.is_empty() {
    <p class="clash">"Panels {advice.numbers(@review.clash)} clash."</p>
    <small>"Each word fits, but they can’t all have their own cables at once."</small>
    return
  }

  if @review.fitting.has(@panel) {
    <p>"The word in panel {@panel + 1} fits."</p>
  } else {
    <p>{advice.needs(workbench.game, @panel)}</p>
  }

  if @review.misfits.first() is some(misfit) {
    <small>"The word in panel {misfit + 1} doesn’t fit. Choose that panel to see why."</small>
  } else {
    <small>"The power is off. Nothing lights until all four words are an answer."</small>
  }
}
