import icons { Icon }
import widgets/dialog
import widgets/toasts
import ./bench_view { Bench }
import ./board_view { Board }
import ./help_view { Help }
import ./job_board_view { JobBoard }
import ./keys
import ./receipt_view { Receipt }
import ./saving
import ./workbench

// No handler goes around the logbook's rules, or records a move without `play`'s.
claim never uses Storage.set except [saving.save_move, saving.save_opened, saving.save_letters]

claim never uses saving.save_move except [workbench.play]

// A trace is only bought by pressing one end of a cable.
claim never uses workbench.play except [
  workbench.trace_cable,
  workbench.light_finished_panels,
  workbench.switch_power,
]

claim never uses workbench.trace_cable except [workbench.press_letter, workbench.press_socket]

// Nobody gives up the bonus without being asked.
claim before workbench.restore_power() { dialog.confirm returned true }

view Page() {
  var shows_jobs = false
  var shows_help = false

  <main class="room dark" on.keydown={keys.press(event)}>
    <header class="top">
      <hgroup>
        <h1>"The Tangled Patch Room"</h1>
        <p>"Every letter runs down a cable. Work out the four words they make."</p>
      </hgroup>
      <button class="job-picker" aria-haspopup="dialog" on.click={@shows_jobs = true}>
        {workbench.job.title()}
        <Icon name={icons.chevron_down}/>
      </button>
      <Meter/>
      <button class="ghost" aria-label="How to play" on.click={@shows_help = true}>
        <Icon name={icons.circle_question_mark}/>
        <span class="wide-only">"How to play"</span>
      </button>
    </header>
    if saving.shows_damage { <DamageNotice/> }
    <Board/>
    if workbench.game.is_won() { <Receipt/> } else { <Bench/> }
    if @shows_jobs { <JobBoard on.close={@shows_jobs = false}/> }
    if @shows_help { <Help on.close={@shows_help = false}/> }
    <dialog.ConfirmDialog/>
    <toasts.ToastList/>
  </main>
}

view DamageNotice() {
  <div class="alert warning damage" role="alert">
    <p>"Some saved progress couldn’t be read."</p>
    <button class="ghost small" on.click={saving.dismiss_damage()}>"Dismiss"</button>
  </div>
}

view Meter() {
  live trace_count = workbench.game.trace_count

  <dl class="meter">
    <div><dt>"Traces"</dt><dd>"{@trace_count}"</dd></div>
    <div>
      <dt>"Pay"</dt>
      <dd class="pay" key={@trace_count}>"${workbench.earnings}"</dd>
    </div>
  </dl>
}
