// The chart of a part's wear: its inspections, its discard thickness, and its projection to the
// lift.
import time { Date }
import ../../share/part_survey { PartSurvey }
import ../../share/plot { Plot, Point }
import ../../share/wear { Trend }

// `next_lift` is none for a part that's ashore, which isn't projected. A small chart has no labels.
pub view WearChart(part: PartSurvey, today: Date, next_lift: Date?, is_small: Bool = false) {
  live spec = part.details.spec
  live until = wear.horizon(next_lift else today, today)
  live plot = Plot(@spec, part.inspections, part.stays, today, @until)
  live points = part.inspections.map(it => @plot.point(it.day, it.thickness))

  <div class="chart" class.small={is_small}>
    <svg role="img" aria-label={description(part)}>
      discard_y = @plot.y(@spec.discard)
      <rect class="too-thin" y="{discard_y}%" width="100%" height="{100.0 - discard_y}%"/>
      if not is_small { <Axes plot={@plot}/> }
      <Segment
        class="discard"
        from={Point { x: 0.0, y: discard_y }}
        to={Point { x: 100.0, y: discard_y }}
      />
      if not is_small {
        <text class="discard-label" x="6" y="{discard_y}%" dy="1.3em">
          "Discard below {@spec.discard} mm"
        </text>
        <DayLine class="today" x={@plot.x(today)}/>
        <text x="{@plot.x(today)}%" y="100%" dx="-6" dy="-0.5em" text-anchor="end">"Today"</text>
      }
      if next_lift is some(lift) {
        <DayLine class="lift" x={@plot.x(lift)}/>
        if not is_small {
          <text class="lift-label" x="{@plot.x(lift)}%" dy="-0.5em" text-anchor="middle">
            "Next lift"
          </text>
        }
        if wear.projection(part.inspections, part.stays, @spec.discard) is some(line) {
          <Projection
            plot={@plot}
            line={line}
            until={@until}
            part={part}
            is_labeled={not is_small}
          />
        }
      }
      for i in 1..@points.size {
        <Segment class="measured" from={@points[i - 1]} to={@points[i]}/>
      }
      for i, inspection in part.inspections key i {
        point = @plot.point(inspection.day, inspection.thickness)
        <circle
          class="inspection"
          cx="{point.x}%"
          cy="{point.y}%"
          r={if is_small { 3 } else { 5 }}
          data-tip={inspection.text()}
        />
      }
    </svg>
  </div>
}

view Projection(plot: Plot, line: Trend, until: Date, part: PartSurvey, is_labeled: Bool) {
  live thickness = line.thickness_on(until)
  live points = line.corners(until).map(day => plot.point(day, line.thickness_on(day)))
  live end = @points[@points.size - 1]

  <g
    class="projection"
    class.unsteady={wear.steady_line(part.inspections, part.stays) is none}
    class.falls-short={@thickness < part.details.spec.discard}
  >
    for i in 1..@points.size { <Segment from={@points[i - 1]} to={@points[i]}/> }
    <circle cx="{@end.x}%" cy="{@end.y}%" r={if is_labeled { 5 } else { 3 }}/>
    if is_labeled {
      <text x="{@end.x}%" y="{@end.y}%" dx="9" dy="0.35em">"{@thickness}"</text>
    }
  </g>
}

view Axes(plot: Plot) {
  for tick in plot.thickness_ticks() key tick.label {
    <Segment class="grid" from={Point { x: 0.0, y: tick.at }} to={Point { x: 100.0, y: tick.at }}/>
    <text x="-8" y="{tick.at}%" dy="0.35em" text-anchor="end">{tick.label}</text>
  }
  for i, tick in plot.date_ticks() key i {
    <text x="{tick.at}%" y="100%" dy="1.5em" text-anchor="middle">{tick.label}</text>
  }
}

view Segment(from: Point, to: Point, ...line) {
  <line x1="{from.x}%" y1="{from.y}%" x2="{to.x}%" y2="{to.y}%" .../>
}

view DayLine(x: F64, ...line) {<line x1="{x}%" x2="{x}%" y2="100%" .../>}

fn description(part: PartSurvey) -> Text {
  if part.inspections.is_empty() { return "{part.details.tag} has never been measured" }
  "Wear of {part.details.tag}: {part.inspections.map(it => it.text()).join("; ")}"
}
