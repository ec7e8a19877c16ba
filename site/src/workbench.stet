// The job that's open, and all that the player can do to it.
import ./advice
import ./curves
import ./game { Game, Socket }
import ./jobs { Job }
import ./layout { Layout }
import ./pencil { Mark, Pencil }
import ./tangle { panel_count }

const narrow_window = 700
const combing_ms = 1300.0

pub var job = Job { room: :office, number: 1 }
pub var is_narrow = Window.size().0 < narrow_window

pub live tangle = @job.tangle()
pub var game = Game.start(@tangle) else panic("every job has an answer")
pub var pencil = Pencil()

pub live cursor = @pencil.cursor(@game)
pub live fault = advice.find_fault(@game, @pencil)
pub live likely_links = advice.likely_links(@game, @pencil) else []

pub live layout = if @is_narrow {
  Layout.narrow(@job.room.word_size)
} else {
  Layout.wide(@job.room.word_size)
}

pub live bundles = curves.tie_bundles(@tangle, @layout, @job.number * 10 + @job.room.word_size)

task follow_window {
  loop {
    await Window.wait_for(["resize"])
    @is_narrow = Window.size().0 < narrow_window
  }
}

// How far each right-hand panel's cables have been combed, from 0 to 1.
pub var combing = [0.0; panel_count]

task comb {
  run while any panel in 0..panel_count { @game.lit[panel] is not none and @combing[panel] < 1.0 }

  is_instant = Window.matches_media("(prefers-reduced-motion: reduce)")
  var last_frame = await Window.next_frame()
  loop {
    now = await Window.next_frame()
    step = if is_instant { 1.0 } else { (now - last_frame) / combing_ms }
    last_frame = now
    for panel in 0..panel_count {
      if @game.lit[panel] is not none { @combing[panel] = min(@combing[panel] + step, 1.0) }
    }
  }
}

pub fn select(socket: Socket) {
  if @game.lit[socket.panel] is none and @cursor != socket { @pencil.move_to(socket) }
}

pub fn write(mark: Mark) {
  if @game.is_won() { return }
  @pencil.write(@game, mark)
  light_finished_panels()
}

// A letter on the left can be tapped instead of typed.
pub fn press_letter(cable: Int) {
  write(Mark { char: @tangle.letters[cable].char, tapped: cable })
}

pub fn erase() { @pencil.erase(@game) }
pub fn clear() { @pencil.clear() }
pub fn change_panel(step: Int) { @pencil.change_panel(@game, step) }
pub fn change_place(step: Int) { @pencil.change_place(@game, step) }

fn light_finished_panels() {
  for panel in 0..panel_count {
    if @pencil.word(@game, panel) is some(word) { @game.plug(panel, word) }
  }

  if @game.lit[@pencil.panel] is not none { @pencil.change_panel(@game, 1) }
}
