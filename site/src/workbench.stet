// The job that's open, and all that the player can do to it.
import ./curves
import ./game { Game }
import ./jobs { Job }
import ./layout { Layout }

const narrow_window = 700

pub var job = Job { room: :office, number: 1 }
pub var is_narrow = Window.size().0 < narrow_window

pub live tangle = @job.tangle()
pub live game = Game.start(@tangle) else panic("every job has an answer")

pub live layout = if @is_narrow {
  Layout.narrow(@job.room.word_size)
} else {
  Layout.wide(@job.room.word_size)
}

pub live bundles = curves.tie_bundles(@tangle, @layout, @job.number * 10 + @job.room.word_size)

task follow_window {
  loop {
    await Window.wait_for(["resize"])
    @is_narrow = Window.size().0 < narrow_window
  }
}
