// The strip under the board, with a line of advice and the technician's tools.
import icons { Icon }
import ./advice
import ./workbench

pub view Bench() {
  <footer class="bench">
    <Advice/>
    <div class="tools">
      <button on.click={workbench.erase()}><Icon name={icons.delete}/>"Erase"</button>
    </div>
  </footer>
}

view Advice() {
  live panel = workbench.pencil.panel

  <div class="advice" role="status">
    if workbench.fault is some(fault) {
      <p class="fault">{advice.explain(fault, workbench.game, @panel)}</p>
    } else {
      <p>{advice.needs(workbench.game, @panel)}</p>
    }
    <small>"Type a word that fits, or tap its letters on the left."</small>
  </div>
}
