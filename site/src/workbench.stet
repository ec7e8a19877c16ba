// The job that's open, and all that the player can do to it.
import ./advice
import ./curves
import ./game { End, Game, Link, Socket }
import ./jobs { Job }
import ./layout { Layout }
import ./pencil { Mark, Pencil }
import ./tangle { panel_count }

const narrow_window = 700
const combing_ms = 1300.0

pub var job = Job { room: :office, number: 1 }
pub var is_narrow = Window.size().0 < narrow_window

pub live tangle = @job.tangle()
pub var game = Game.start(@tangle) else panic("every job has an answer")
pub var pencil = Pencil()

// Tracing costs money, so it takes two steps: pick up the probe, and then touch a cable's end.
pub var is_probing = false

// The cable that was just traced, until the player does something else.
pub var just_traced: Link? = none

pub live cursor = @pencil.cursor(@game)
pub live fault = advice.find_fault(@game, @pencil)
pub live likely_links = advice.likely_links(@game, @pencil) else []

pub live layout = if @is_narrow {
  Layout.narrow(@job.room.word_size)
} else {
  Layout.wide(@job.room.word_size)
}

pub live bundles = curves.tie_bundles(@tangle, @layout, @job.number * 10 + @job.room.word_size)

task follow_window {
  loop {
    await Window.wait_for(["resize"])
    @is_narrow = Window.size().0 < narrow_window
  }
}

// How far each right-hand panel's cables have been combed, from 0 to 1.
pub var combing = [0.0; panel_count]

task comb {
  run while any panel in 0..panel_count { @game.lit[panel] is not none and @combing[panel] < 1.0 }

  is_instant = Window.matches_media("(prefers-reduced-motion: reduce)")
  var last_frame = await Window.next_frame()
  loop {
    now = await Window.next_frame()
    step = if is_instant { 1.0 } else { (now - last_frame) / combing_ms }
    last_frame = now
    for panel in 0..panel_count {
      if @game.lit[panel] is not none { @combing[panel] = min(@combing[panel] + step, 1.0) }
    }
  }
}

pub fn select(socket: Socket) {
  if @game.lit[socket.panel] is not none or @cursor == socket { return }
  @pencil.move_to(socket)
  @just_traced = none
}

pub fn write(mark: Mark) {
  if @game.is_won() { return }
  put_down_probe()
  @pencil.write(@game, mark)
  light_finished_panels()
  @pencil.leave_lit_panel(@game, was_typing: true)
}

// A letter on the left can be tapped instead of typed, unless it's known to go to another panel.
pub fn press_letter(cable: Int) {
  if @is_probing { return trace_cable(:left(cable)) }
  if @game.link_at(:left(cable)) is some(link) and link.socket.panel != @pencil.panel { return }
  write(Mark { char: @tangle.letters[cable].char, tapped: cable })
}

pub fn press_socket(socket: Socket) {
  if @is_probing { trace_cable(:right(socket)) } else { select(socket) }
}

pub fn toggle_probe() {
  @is_probing = not @is_probing and not @game.is_won()
  @just_traced = none
}

pub fn erase() {
  put_down_probe()
  @pencil.erase(@game)
}

pub fn cancel() {
  if not @is_probing { @pencil.clear() }
  put_down_probe()
}

pub fn change_panel(step: Int) {
  @pencil.change_panel(@game, step)
  @just_traced = none
}

pub fn change_place(step: Int) { @pencil.change_place(@game, step) }

fn put_down_probe() {
  @is_probing = false
  @just_traced = none
}

fn trace_cable(end: End) {
  if @game.link_at(end) is not none { return }
  @game.trace(end)
  @is_probing = false
  @just_traced = @game.link_at(end)
  light_finished_panels()
  @pencil.leave_lit_panel(@game, was_typing: false)
}

fn light_finished_panels() {
  for panel in 0..panel_count {
    if @pencil.word(@game, panel) is some(word) { @game.plug(panel, word) }
  }
}
