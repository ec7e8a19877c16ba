import icons { Icon }
import widgets/toasts
import ./bench_view { Bench }
import ./board_view { Board }
import ./job_board_view { JobBoard }
import ./keys
import ./pay
import ./receipt_view { Receipt }
import ./workbench

view Page() {
  var shows_jobs = false

  <main class="room dark" on.keydown={keys.press(event)}>
    <header class="top">
      <h1>"The Tangled Patch Room"</h1>
      <button class="job-picker" aria-haspopup="dialog" on.click={@shows_jobs = true}>
        {workbench.job.title()}
        <Icon name={icons.chevron_down}/>
      </button>
      <Meter/>
    </header>
    <Board/>
    if workbench.game.is_won() { <Receipt/> } else { <Bench/> }
    if @shows_jobs { <JobBoard on.close={@shows_jobs = false}/> }
    <toasts.ToastList/>
  </main>
}

view Meter() {
  live trace_count = workbench.game.trace_count

  <dl class="meter">
    <div><dt>"Traces"</dt><dd>"{@trace_count}"</dd></div>
    <div>
      <dt>"Pay"</dt>
      <dd class="pay" key={@trace_count}>"${pay.earnings(workbench.job.room, @trace_count)}"</dd>
    </div>
  </dl>
}
