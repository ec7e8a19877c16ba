// The SVG that lies over the panels: the bundles, and the cables that lead to them.
import math { pi }
import ./curves { Bundle }
import ./layout { Layout, Point, Side }
import ./tangle { Panel, panel_count }
import ./workbench

pub view Cables() {
  live layout = workbench.layout

  // The chosen panel's bundles are lifted to the top of the heap.
  live bundles = workbench.bundles.sorted_by(bundle => bundle.to == workbench.pencil.panel)

  <svg class="cables" viewBox="0 0 {@layout.width} {@layout.height()}" aria-hidden="true">
    for side in Side.all {
      for panel in 0..panel_count {
        for place in 0..@layout.word_size { <Tail side={side} panel={panel} place={place}/> }
      }
    }
    for bundle in @bundles key (bundle.from, bundle.to) { <Strands bundle={bundle}/> }
    for side in Side.all {
      for panel in 0..panel_count { <Collar side={side} panel={panel}/> }
    }
    for bundle in workbench.bundles key (bundle.from, bundle.to) { <Tag bundle={bundle}/> }
  </svg>
}

view Tail(side: Side, panel: Panel, place: Int) {
  <g class="tail from-{panel}" class.unknown={side == :right}>
    <Wire d={curves.path(curves.tail(workbench.layout, side, panel, place))}/>
    <Plug at={workbench.layout.jack(side, panel, place)}/>
  </g>
}

view Strands(bundle: Bundle) {
  <g
    class="bundle from-{bundle.from} to-{bundle.to}"
    class.aside={bundle.to != workbench.pencil.panel}
  >
    for index, strand in bundle.strands key index { <Wire d={curves.path(strand)}/> }
    if bundle.strands.size > 1 {
      for sixth in 1..6 {
        <Tie bundle={bundle} at={bundle.spine.size * sixth / 6}/>
      }
    }
  </g>
}

view Wire(d: Str) {
  <path class="outline" d={d}/>
  <path class="wire" d={d}/>
  <path class="gloss" d={d}/>
}

view Plug(at: Point) {
  <circle class="plug" cx={at.x} cy={at.y} r={workbench.layout.lane_gap * 0.85}/>
}

view Tie(bundle: Bundle, at: Int) {
  live point = bundle.spine[at]
  live degrees = curves.heading(bundle.spine, at) * 180.0 / pi
  live reach = workbench.layout.lane_gap * F64(bundle.strands.size) / 2.0

  <line
    class="tie"
    y1={-@reach}
    y2={@reach}
    transform="translate({@point.x} {@point.y}) rotate({@degrees})"
  />
}

view Collar(side: Side, panel: Panel) {
  live layout = workbench.layout
  live middle = @layout.collar(side, panel)
  live width = @layout.collar_width
  live height = @layout.collar_height()

  <g class="collar" transform="translate({@middle.x} {@middle.y})">
    <rect x={-@width / 2.0} y={-@height / 2.0} width={@width} height={@height} rx={@width / 3.5}/>
    if not workbench.is_narrow { <text dy="0.35em">"?"</text> }
  </g>
}

view Tag(bundle: Bundle) {
  live point = bundle.spine[bundle.tag_at]

  <g
    class="tag from-{bundle.from} to-{bundle.to}"
    class.aside={bundle.to != workbench.pencil.panel}
    transform="translate({@point.x} {@point.y})"
  >
    <circle r={workbench.layout.lane_gap * 2.3}/>
    <text dy="0.35em">"{bundle.strands.size}"</text>
  </g>
}
