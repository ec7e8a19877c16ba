// The board: four labeled panels, four blank ones, and the cables between them.
import icons { Icon }
import ./cables_view { Cables }
import ./layout { Side }
import ./tangle { Panel, panel_count }
import ./workbench

pub view Board() {
  live layout = workbench.layout

  <div
    class="board"
    class.narrow={workbench.is_narrow}
    style.--width={@layout.width}
    style.--height={@layout.height()}
    style.--panel-width={@layout.panel_width()}
    style.--panel-height={@layout.panel_height}
    style.--pitch={@layout.pitch}
    style.--padding={@layout.padding}
    style.--lane-gap={@layout.lane_gap}
  >
    for panel in 0..panel_count { <LeftPanel panel={panel}/> }
    for panel in 0..panel_count { <RightPanel panel={panel}/> }
    <Cables/>
  </div>
}

view Plate(side: Side, panel: Panel, children: view(), ...section) {
  live corner = workbench.layout.corner(side, panel)

  <section class="panel {side.name}" style.--x={@corner.x} style.--y={@corner.y} ...>
    children()
  </section>
}

view LeftPanel(panel: Panel) {
  <Plate
    side={:left}
    panel={panel}
    class="from-{panel}"
    aria-label={workbench.tangle.left_word(panel)}
  >
    <header><Emblem from={panel}/></header>
    <div class="letters">
      for cable in workbench.tangle.cables_from(panel) {
        <span class="letter">"{Char(workbench.tangle.letters[cable].char)}"</span>
      }
    </div>
  </Plate>
}

view RightPanel(panel: Panel) {
  <Plate side={:right} panel={panel} id="panel-{panel + 1}" aria-label="Panel {panel + 1}">
    <header>
      <span class="name">"{panel + 1}"</span>
      for from in 0..panel_count if workbench.tangle.bundles[from][panel] > 0 {
        <span class="share from-{from}">
          "{workbench.tangle.bundles[from][panel]}"
          <span class="sr-only">" from {workbench.tangle.left_word(from)}"</span>
          <Emblem from={from}/>
        </span>
      }
    </header>
    <div class="letters">
      for _ in 0..workbench.tangle.socket_count(panel) { <span class="socket"></span> }
    </div>
  </Plate>
}

// Each left-hand panel has a shape as well as a color, for those who can't tell the colors apart.
pub view Emblem(from: Panel) {
  <Icon class="emblem" name={[icons.circle, icons.triangle, icons.square, icons.diamond][from]}/>
}
