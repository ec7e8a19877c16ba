// The job that's open, and all that the player can do to it.
import router
import ./advice
import ./fitting { Review }
import ./game { End, Socket }
import ./jobs { Job }
import ./logbook { Logbook, Move }
import ./pay
import ./pencil { Mark, Pencil }
import ./probe { Probe }
import ./saving
import ./tangle { Panel, panel_count }

pub var job = first_job()
pub live tangle = @job.tangle()
pub live game = saving.book.game(@job)

pub live earnings = pay.earnings(@job.room, @game.trace_count, @game.power)

pub var pencil = Pencil.for_game(@game)

pub var probe = Probe.down
pub live is_probing = @probe is :in_hand

pub live cursor = @pencil.cursor(@game)
pub live fault = advice.find_fault(@game, @pencil)
pub live review = if @game.is_unpowered() { fitting.review(@game, @pencil) } else { Review {} }
pub live marked_links = fitting.links_of(@review.wiring)

// A word whose letters are marked on the left is shown with those same cables.
pub live likely_links = if @marked_links.any(link => link.socket.panel == @pencil.panel) {
  @marked_links.filter(link => link.socket.panel == @pencil.panel)
} else {
  advice.likely_links(@game, @pencil, marked: @marked_links) else []
}

// Once the job is done, these are the words that its other answers would have used.
pub live other_words = if @game.is_won() {
  logbook.unplayed(@job).possible_words().filter(word => not @game.lit.has(word))
} else {
  []
}

// A right word is never left dark, whichever key, click, reload or other tab put it there.
tested claim every panel in 0..panel_count {
  @pencil.word(@game, panel) is not some(word) or not @game.accepts(panel, word)
}

// Nor is a whole answer, with the power off.
tested claim @pencil.whole_guess(@game) is not some(guess) or not @game.accepts_all(guess)

// The saved traces may spell a word whose own move was never saved.
task catch_up_at_start { catch_up() }

fn first_job() -> Job {
  linked = Job.from_id(router.query("job") else "")
  linked else Job.from_id(saving.book.last_job) else Job { room: :closet, number: 1 }
}

pub fn open(next: Job) {
  if next != @job {
    @job = next
    @pencil = Pencil.for_game(@game)
  }

  put_down_probe()
  saving.save_opened(next)
  router.replace("?job={next.id()}")
  catch_up()
}

// Someone who has just won with the power off carries on that way.
pub fn open_next(next: Job) {
  was_power_off = @game.power == :off
  open(next)
  if was_power_off { cut_power() }
}

pub fn select(socket: Socket) {
  if @cursor != socket { go_to(socket) }
}

// Goes to the start of a dark panel's word.
pub fn choose_panel(panel: Panel) {
  // That changes no letter and buys no trace, and the probe stays where it is.
  claim every socket: Socket {
    @pencil.mark_at(@game, socket) == (old @pencil).mark_at(@game, socket)
  }

  claim play never called and saving.save_letters never called
  claim (@probe is :in_hand) == (old @probe is :in_hand)

  go_to(Socket { panel, place: 0 })
}

pub fn write(mark: Mark) {
  // The letter is written, and the panels are then judged as it left them.
  claim old @game.is_won()
    or any Pencil.write(written, _, entered) returned _ {
      entered == mark and Pencil.guesses(written, _) called
    }

  claim old @game.is_won() or light_finished_panels called

  // The next click is free.
  claim old @game.is_won() or @probe is not :in_hand

  if @game.is_won() { return }
  @pencil.write(@game, mark)
  light_finished_panels()
  autosave()
  @pencil.leave_lit_panel(@game, was_typing: true)
  put_down_probe()
}

// A letter on the left can be tapped instead of typed, unless it's known to go to another panel.
pub fn press_letter(cable: Int) {
  claim old @probe is not :in_hand or trace_cable(:left(cable)) called
  claim old @probe is :in_hand
    or old @game.link_at(:left(cable)) is not none
    or any write(mark) returned _ {
      mark.tapped == cable and (old @tangle).carries(cable, mark.char)
    }

  if @is_probing { return trace_cable(:left(cable)) }
  char = @tangle.letters[cable].char
  if @game.link_at(:left(cable)) is some(link) and link.socket.panel != @pencil.panel {
    // It may still be the ending of the word that has just lit.
    @pencil.cross_off_ending(char)
  } else {
    write(Mark { char, tapped: cable })
  }
}

pub fn press_socket(socket: Socket) {
  claim old @probe is not :in_hand or trace_cable(:right(socket)) called

  @pencil.interrupt()
  select(socket)
  if @is_probing { trace_cable(:right(socket)) }
}

pub fn toggle_probe() {
  @pencil.interrupt()
  @probe = if @is_probing or @game.is_won() { :down } else { :in_hand }
}

pub fn erase() {
  claim @probe is not :in_hand

  @pencil.erase(@game)
  autosave()
  put_down_probe()
}

pub fn cancel() {
  if @is_probing { @pencil.interrupt() } else { @pencil.clear() }
  autosave()
  put_down_probe()
}

pub fn change_panel(step: Int) {
  if @pencil.next_dark_panel(@game, step) is some(panel) { choose_panel(panel) }
}

pub fn change_place(step: Int) { @pencil.change_place(@game, step) }

pub fn cut_power() {
  switch_power(:cut_power)
  autosave()
}

pub fn restore_power() {
  claim light_finished_panels called

  switch_power(:restore_power)
  catch_up()
}

// Moves the pencil, unless the panel is lit. A probe that's in hand stays there.
fn go_to(socket: Socket) {
  if @game.lit[socket.panel] is not none { return }
  @pencil.move_to(socket)
  if @probe is :just_traced(_) { put_down_probe() }
}

fn put_down_probe() { @probe = :down }

fn switch_power(move: Move) {
  proved require move is :cut_power | :restore_power

  put_down_probe()
  play(move)
}

fn trace_cable(end: End) {
  proved require @probe is :in_hand
  claim old @game.link_at(end) is not none
    or (play(:trace(end)) called and light_finished_panels called)

  if @game.link_at(end) is not none { return }
  play(:trace(end))
  @probe = if @game.link_at(end) is some(link) { :just_traced(link) } else { :down }
  if end is :right(_) { @pencil.follow_trace(@game) }
  catch_up()
}

// A trace, or a move in another tab, may have completed a word or lit the chosen panel. With the
// power off, the letters that were saved last are the job's, whichever tab saved them.
pub fn catch_up() {
  claim light_finished_panels called

  if @game.is_unpowered() { @pencil.load(@game, saving.book.letters_of(@job)) }
  light_finished_panels()
  @pencil.leave_lit_panel(@game, was_typing: false)
  if @game.is_won() { put_down_probe() }
}

fn light_finished_panels() {
  claim every move in (old @pencil).guesses(old @game) { play(move) called }

  for move in @pencil.guesses(@game) { play(move) }
}

fn play(move: Move) {
  // Nothing is charged for unless the probe is in the player's hand.
  proved require move is not :trace(_) or @probe is :in_hand
  claim not logbook.would_count(old @game, move) or Logbook.record(_, old @job, move) called

  if logbook.would_count(@game, move) { saving.save_move(@job, move) }
}

// With the power off, the pencilled letters are saved whenever they've changed.
fn autosave() {
  if not @game.is_unpowered() { return }
  letters = @pencil.letters(@game)
  if letters == saving.book.letters_of(@job) { return }
  saving.save_letters(@job, letters)

  // On its way, the save may have heard of another tab's letters, which these have now replaced.
  @pencil.load(@game, letters)
}
