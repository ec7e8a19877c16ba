// The board: four labeled panels, four blank ones, and the cables between them.
import browser
import icons { Icon }
import ./advice
import ./cables_view { Cables }
import ./double_press { CableEnd }
import ./game { Socket }
import ./layout { Side }
import ./screen
import ./tangle { Panel, panel_count }
import ./workbench

pub view Board() {
  live layout = screen.layout

  <div
    class="board"
    class.probing={workbench.is_probing}
    class.unpowered={workbench.game.is_unpowered()}
    class.won={workbench.game.is_won()}
    class.narrow={screen.is_narrow}
    style.--width={@layout.width}
    style.--height={@layout.height()}
    style.--panel-width={@layout.panel_width()}
    style.--panel-height={@layout.panel_height}
    style.--pitch={@layout.pitch}
    style.--padding={@layout.padding}
    style.--lane-gap={@layout.lane_gap}
  >
    for panel in 0..panel_count { <LeftPanel panel={panel}/> }
    for panel in 0..panel_count { <RightPanel panel={panel}/> }
    <Cables/>
  </div>
}

view Plate(side: Side, panel: Panel, children: view(), ...section) {
  live corner = screen.layout.corner(side, panel)

  <section class="panel {side.name}" style.--x={@corner.x} style.--y={@corner.y} ...>
    children()
  </section>
}

view LeftPanel(panel: Panel) {
  live to = workbench.pencil.panel
  live count = advice.hidden_count(workbench.game, panel, @to)

  <Plate
    side={:left}
    panel={panel}
    class="from-{panel}"
    aria-label={workbench.tangle.left_word(panel)}
  >
    <header>
      <Emblem from={panel}/>
      if @count > 0 {
        <span class="sends">
          "sends {@count}"
          if @count < workbench.tangle.bundles[panel][@to] { " more" }
          if not screen.is_narrow { " to panel {@to + 1}" }
        </span>
      }
    </header>
    <div class="letters">
      for cable in workbench.tangle.cables_from(panel) { <LeftLetter cable={cable}/> }
    </div>
  </Plate>
}

view LeftLetter(cable: Int) {
  live letter = workbench.tangle.letters[cable]
  live goes_to = workbench.game.link_at(:left(cable))?.socket.panel
  live used_in = workbench.marked_links.first_where(link => link.cable == cable)?.socket.panel
  live name = "{Char(@letter.char)} of {workbench.tangle.left_word(@letter.panel)}"
  live state = match (@goes_to, @used_in) {
    (some(to), _) => ", goes to panel {to + 1}"
    (none, some(to)) => ", pencilled in panel {to + 1}"
    (none, none) => ""
  }

  <CableEnd
    end={:left(cable)}
    class="plain letter"
    id="letter-{cable}"
    class.offered={advice.might_reach(workbench.game, cable, workbench.pencil.panel)}
    class.taken={@goes_to is none and workbench.likely_links.any(link => link.cable == cable)}
    class.known={@goes_to is not none}
    aria-label="{@name}{@state}"
    on.mouseup={drop_focus()}
    on.press={workbench.press_letter(cable)}
  >
    "{Char(@letter.char)}"
    if @goes_to is some(to) {
      <small>"{to + 1}"</small>
    } else if @used_in is some(to) {
      <span class="used">"{to + 1}"</span>
    }
  </CableEnd>
}

view RightPanel(panel: Panel) {
  live is_lit = workbench.game.lit[panel] is not none
  live is_chosen = workbench.pencil.panel == panel and not @is_lit
  live fits = workbench.review.fitting.has(panel)
  live is_misfit = workbench.review.misfits.has(panel)
  live clashes = workbench.review.clash.has(panel)
  live state = if @is_lit {
    ", solved"
  } else if @clashes {
    ", fits, but clashes"
  } else if @fits {
    ", fits"
  } else if @is_misfit {
    ", doesn’t fit"
  } else {
    ""
  }

  // This doesn't wait for a click, since the panel also gets one when a press slips off a socket.
  fn choose() {
    workbench.choose_panel(panel)
    if not @is_lit { focus_cursor() }
  }

  <Plate
    side={:right}
    panel={panel}
    id={panel_id(panel)}
    tabindex="-1"
    class.lit={@is_lit}
    class.chosen={@is_chosen}
    class.faulty={@is_chosen and workbench.fault is not none}
    aria-label="Panel {panel + 1}{@state}"
    on.mousedown.prevent={choose()}
  >
    <header>
      if @fits {
        <Icon class="verdict fits" name={icons.check}/>
      } else if @is_misfit {
        <Icon class="verdict misfit" name={icons.x}/>
      } else {
        <span class="lamp"></span>
      }
      <span class="name">"{panel + 1}"</span>
      for from in 0..panel_count if workbench.tangle.bundles[from][panel] > 0 {
        <span class="share from-{from}">
          "{workbench.tangle.bundles[from][panel]}"
          <span class="sr-only">" from {workbench.tangle.left_word(from)}"</span>
          <Emblem from={from}/>
        </span>
      }
    </header>
    <div class="letters">
      for place in 0..workbench.tangle.socket_count(panel) {
        <RightLetter socket={Socket { panel, place }}/>
      }
    </div>
    if @clashes { <span class="clash-tag">"clash"</span> }
  </Plate>
}

view RightLetter(socket: Socket) {
  live char = workbench.pencil.char_at(workbench.game, socket)
  live shown = @char.map(char => "{Char(char)}")
  live known = workbench.game.link_at(:right(socket))
  live link = workbench.likely_links.first_where(link => link.socket == socket)
  live from = (if @known is none { @link } else { @known }).map(
    link => workbench.tangle.letters[link.cable].panel
  )

  fn press() {
    workbench.press_socket(socket)
    if workbench.probe.has_just_traced(:right(socket)) { focus_cursor() }
  }

  <CableEnd
    end={:right(socket)}
    class="plain socket from-{@from else -1}"
    id={socket_id(socket)}
    class.known={@known is not none}
    class.cursor={workbench.cursor == socket}
    style.--place={socket.place}
    aria-label="Panel {socket.panel + 1}, letter {socket.place + 1}: {@shown else "blank"}"
    on.focus={workbench.select(socket)}
    on.mousedown={event.stop_propagation()}
    on.press={press()}
  >
    {@shown else ""}
  </CableEnd>
}

// Enter, Space and a return to the window all choose the socket that has the focus. So once the
// cursor has passed the last socket, the panel itself takes the focus.
pub fn focus_cursor() {
  if workbench.cursor is some(socket) {
    Window.focus(socket_id(socket))
  } else if not workbench.game.is_won() {
    Window.focus(panel_id(workbench.pencil.panel))
  }
}

// A letter that kept the focus after a click or a tap would be pressed again by Enter or Space.
// Sending the focus to the cursor might scroll the board from under the player's finger.
fn drop_focus() {
  if document.active_element?.as<HTMLElement>() is some(focused) { focused.blur() }
}

fn panel_id(panel: Panel) -> HtmlName { "panel-{panel + 1}" }
fn socket_id(socket: Socket) -> HtmlName { "socket-{socket.panel + 1}-{socket.place + 1}" }

// Each left-hand panel has a shape as well as a color, for those who can't tell the colors apart.
pub view Emblem(from: Panel) {
  <Icon class="emblem" name={[icons.circle, icons.triangle, icons.square, icons.diamond][from]}/>
}
