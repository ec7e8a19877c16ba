import widgets/toasts
import ./bench_view { Bench }
import ./board_view { Board }
import ./keys
import ./pay
import ./receipt_view { Receipt }
import ./workbench

view Page() {
  <main class="room dark" on.keydown={keys.press(event)}>
    <header class="top">
      <h1>"The Tangled Patch Room"</h1>
      <Meter/>
    </header>
    <Board/>
    if workbench.game.is_won() { <Receipt/> } else { <Bench/> }
    <toasts.ToastList/>
  </main>
}

view Meter() {
  live trace_count = workbench.game.trace_count

  <dl class="meter">
    <div><dt>"Traces"</dt><dd>"{@trace_count}"</dd></div>
    <div>
      <dt>"Pay"</dt>
      <dd class="pay" key={@trace_count}>"${pay.earnings(workbench.job.room, @trace_count)}"</dd>
    </div>
  </dl>
}
