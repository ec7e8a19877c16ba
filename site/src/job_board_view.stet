// The dialog that lists every job, with the stars for those that are done.
import widgets/dialog
import widgets/tabs
import ./jobs { Job, Room, jobs_in, jobs_per_room }
import ./logbook { Progress }
import ./pay
import ./receipt_view { Stars }
import ./saving
import ./workbench

pub view JobBoard(on.close) {
  var room = workbench.job.room
  live tally = saving.book.tally(@room)

  <dialog.Dialog class="job-board" aria-label="Jobs" on.close={on.close()}>
    <header>
      <h2>"Jobs"</h2>
      <button class="ghost" on.click={on.close()}>"Close"</button>
    </header>
    <tabs.Tabs
      id="rooms"
      aria-label="Rooms"
      items={Room.all}
      selected={@room}
      on.select={@room = value}
    >
      view label(choice) { {choice.title} }
    </tabs.Tabs>
    <tabs.Panel id="rooms">
      <p class="tally">
        "Words of {@room.word_size} letters. {@tally.done} of {jobs_per_room} done, and ${@tally.earned.with_commas()} earned."
      </p>
      <div class="jobs">
        for at, job in jobs_in(@room) key job.id() {
          <JobTile
            job={job}
            progress={@tally.jobs[at]}
            on.pick={
              workbench.open(job)
              on.close()
            }
          />
        }
      </div>
    </tabs.Panel>
  </dialog.Dialog>
}

view JobTile(job: Job, progress: Progress, on.pick) {
  live state = match progress {
    :untouched => ""
    :begun => ", begun"
    :done(trace_count, power) => {
      stars = pay.stars(trace_count).with_noun("star", "stars")
      if power == :off { ", {stars}, won with the power off" } else { ", {stars}" }
    }
  }

  <button
    class="plain job"
    class.done={progress is :done(_, _)}
    aria-label="{job.title()}{@state}"
    aria-current={job == workbench.job}
    on.click={on.pick()}
  >
    "{job.number}"
    match progress {
      :untouched => {}
      :begun => <small>"begun"</small>
      :done(trace_count, power) => {
        <Stars count={pay.stars(trace_count)}/>
        if power == :off { <small class="power-off">"power off"</small> }
      }
    }
  </button>
}
