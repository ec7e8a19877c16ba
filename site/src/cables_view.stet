// The SVG that lies over the panels: the bundles, and the cables that lead to them.
import math { pi }
import ./advice
import ./curves { Bundle, Curve }
import ./game { Game, Link, Socket }
import ./layout { Layout, Point, Side }
import ./screen
import ./tangle { Panel, panel_count }
import ./workbench

pub view Cables() {
  live layout = screen.layout
  live game = workbench.game

  // The chosen panel's bundles are lifted to the top of the heap.
  live bundles = screen.bundles
    .filter(
      bundle => @game.lit[bundle.to] is none
        or advice.hidden_count(@game, bundle.from, bundle.to) > 0
    )
    .sorted_by(bundle => bundle.to == workbench.pencil.panel)

  <svg class="cables" viewBox="0 0 {@layout.width} {@layout.height()}" aria-hidden="true">
    for link in @game.shown if @game.lit[link.socket.panel] is not none key link.cable {
      <ShownCable link={link}/>
    }
    for panel in 0..panel_count { <HiddenTails panel={panel}/> }
    for bundle in @bundles key (bundle.from, bundle.to) { <Strands bundle={bundle}/> }
    for link in @game.shown if @game.lit[link.socket.panel] is none key link.cable {
      <ShownCable link={link}/>
    }
    for side in Side.all {
      for panel in 0..panel_count { <Collar side={side} panel={panel}/> }
    }
    for bundle in @bundles key (bundle.from, bundle.to) { <Tag bundle={bundle}/> }
  </svg>
}

view HiddenTails(panel: Panel) {
  <g class="from-{panel}">
    for place, cable in workbench.tangle.cables_from(panel)
        if workbench.game.link_at(:left(cable)) is none
        key place {
      <Tail side={:left} panel={panel} place={place}/>
    }
  </g>
  <g class="unknown">
    for place in 0..workbench.tangle.socket_count(panel)
        if workbench.game.link_at(:right(Socket { panel, place })) is none {
      <Tail side={:right} panel={panel} place={place}/>
    }
  </g>
}

view Tail(side: Side, panel: Panel, place: Int) {
  <Wire d={curves.path(curves.tail(screen.layout, side, panel, place))}/>
  <Plug at={screen.layout.jack(side, panel, place)}/>
}

// A bundle's first strands are those that have been shown, which ShownCable draws.
view Strands(bundle: Bundle) {
  live first_hidden =
    bundle.strands.size - advice.hidden_count(workbench.game, bundle.from, bundle.to)

  <g
    class="bundle from-{bundle.from} to-{bundle.to}"
    class.aside={bundle.to != workbench.pencil.panel}
  >
    for index, strand in bundle.strands if index >= @first_hidden key index {
      <Wire d={curves.path(strand)}/>
    }
    if bundle.strands.size > 1 {
      for sixth in 1..6 {
        <Tie bundle={bundle} at={bundle.spine.size * sixth / 6}/>
      }
    }
  </g>
}

view ShownCable(link: Link) {
  live layout = screen.layout
  live from = workbench.tangle.letters[link.cable].panel
  live place = link.cable - workbench.tangle.cables_from(@from)[0]
  live is_lit = workbench.game.lit[link.socket.panel] is not none
  live progress = screen.combing[link.socket.panel]
  live tangled = curves.tangled(
    @layout,
    @from,
    @place,
    strand_of(link, workbench.game, screen.bundles),
    link.socket,
  )
  live combed = curves.combed(@layout, @from, @place, link.socket)
  live d = curves.path(curves.being_combed(@tangled, @combed, @progress))

  <g
    id="cable-{link.cable}"
    class="from-{@from} {if @is_lit { "combed" } else { "traced" }}"
    class.aside={@progress == 1.0 and not workbench.game.is_won()}
  >
    <Wire d={@d}/>
    <path class="signal" d={@d} pathLength="100" style.--place={link.cable}/>
    <Plug at={@layout.jack(:left, @from, @place)}/>
    <Plug at={@layout.jack(:right, link.socket.panel, link.socket.place)}/>
  </g>
}

fn strand_of(link: Link, game: Game, bundles: [Bundle]) -> Curve {
  (from, to) = (game.tangle.letters[link.cable].panel, link.socket.panel)
  bundle = bundles.first_where(it => it.from == from and it.to == to)
    else panic("every cable is in a bundle")
  fellows = game.shown.filter(
    other => other.socket.panel == to and game.tangle.letters[other.cable].panel == from
  )
  bundle.strands[fellows.find(link) else panic("the cable has been shown")]
}

view Wire(d: Str) {
  <path class="outline" d={d}/>
  <path class="wire" d={d}/>
  <path class="gloss" d={d}/>
}

view Plug(at: Point) {
  <circle class="plug" cx={at.x} cy={at.y} r={screen.layout.lane_gap * 0.85}/>
}

view Tie(bundle: Bundle, at: Int) {
  live point = bundle.spine[at]
  live degrees = curves.heading(bundle.spine, at) * 180.0 / pi
  live reach = screen.layout.lane_gap * F64(bundle.strands.size) / 2.0

  <line
    class="tie"
    y1={-@reach}
    y2={@reach}
    transform="translate({@point.x} {@point.y}) rotate({@degrees})"
  />
}

view Collar(side: Side, panel: Panel) {
  live layout = screen.layout
  live middle = @layout.collar(side, panel)
  live width = @layout.collar_width
  live height = @layout.collar_height()
  live hides_a_cable = any other in 0..panel_count {
    (if side == :left {
      advice.hidden_count(workbench.game, panel, other)
    } else {
      advice.hidden_count(workbench.game, other, panel)
    }) > 0
  }

  <g class="collar" transform="translate({@middle.x} {@middle.y})">
    <rect x={-@width / 2.0} y={-@height / 2.0} width={@width} height={@height} rx={@width / 3.5}/>
    if @hides_a_cable and not screen.is_narrow { <text dy="0.35em">"?"</text> }
  </g>
}

view Tag(bundle: Bundle) {
  live point = bundle.spine[bundle.tag_at]

  <g
    class="tag from-{bundle.from} to-{bundle.to}"
    class.aside={bundle.to != workbench.pencil.panel}
    transform="translate({@point.x} {@point.y})"
  >
    <circle r={screen.layout.lane_gap * 2.3}/>
    <text dy="0.35em">"{bundle.strands.size}"</text>
  </g>
}
