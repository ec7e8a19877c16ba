// How the open job is laid out in the window, and how far its cables have been combed.
import ./curves
import ./layout { Layout }
import ./tangle { Panel, panel_count }
import ./workbench

// The style sheets change over at the same width.
const narrow_window = 700
const combing_ms = 1300.0

pub var is_narrow = Window.size().0 < narrow_window

live word_size = workbench.job.room.word_size

pub live layout = if @is_narrow { Layout.narrow(@word_size) } else { Layout.wide(@word_size) }
pub live bundles = curves.tie_bundles(workbench.tangle, @layout, workbench.job.seed())

task follow_window {
  loop {
    await Window.wait_for(["resize"])
    @is_narrow = Window.size().0 < narrow_window
  }
}

// For each right-hand panel, this goes from 0 to 1 once it's lit.
pub var combing = combed_already()

// A job that's opened again shows its solved panels already combed.
task follow_job {
  restart on workbench.job

  @combing = combed_already()
}

task comb {
  run while any panel in 0..panel_count { is_lit(panel) and @combing[panel] < 1.0 }

  is_instant = Window.matches_media("(prefers-reduced-motion: reduce)")
  var last_frame = await Window.next_frame()
  loop {
    now = await Window.next_frame()
    step = if is_instant { 1.0 } else { (now - last_frame) / combing_ms }
    last_frame = now
    for panel in 0..panel_count {
      if is_lit(panel) { @combing[panel] = min(@combing[panel] + step, 1.0) }
    }
  }
}

fn is_lit(panel: Panel) -> Bool { workbench.game.lit[panel] is not none }

fn combed_already() -> List<F64> {
  List.filled_by(panel_count, panel => if is_lit(panel) { 1.0 } else { 0.0 })
}
