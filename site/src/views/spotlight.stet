// Points out on the sheet what a sum is made of, with an arrow to each bonus roll.
import ../pen
import ../play
import ../rules/bowling { FrameIndex }
import ../rules/sheet { Box }
import ../rules/spans { Span, span_holding }
import ../rules/tally { Tally }
import ./layout { Rect }
import ./shapes { Area }

// This goes under the writing.
pub view Highlights() {
  live box = pen.selected

  <g class="highlights">
    if span_holding(play.sheet.lines[@box.bowler], @box.frame) is some(span) {
      <SpanEnds bowler={@box.bowler} span={span}/>
    }
    <Area of={play.layout.count(@box.frame)}/>
  </g>
}

view SpanEnds(bowler: Size, span: Span) {
  if span.from > 0 { <Area of={play.layout.total(bowler, span.from - 1)}/> }
  <Area of={play.layout.total(bowler, span.end - 1)}/>
}

// This goes over it.
pub view Arrows() {
  live box = pen.selected

  <g class="arrows">
    <marker
      id="arrowhead"
      viewBox="0 0 8 8"
      refX="5"
      refY="4"
      markerWidth="4"
      markerHeight="4"
      orient="auto"
    >
      <path d="M0 0L8 4L0 8Z"/>
    </marker>
    <BonusArrows
      bowler={@box.bowler}
      at={@box.frame}
      tally={Tally.of(play.at_a_glance.lines[@box.bowler], @box.frame)}
    />
  </g>
}

view BonusArrows(bowler: Size, at: FrameIndex, tally: Tally) {
  live earner =
    play.layout.box(Box { bowler, frame: at, ball: if tally.kind == :spare { 1 } else { 0 } })

  for roll in tally.bonus key roll {
    <path
      class="bonus"
      data-to="{bowler}-{roll.frame}-{roll.ball}"
      d={curve(@earner, play.layout.box(Box { bowler, frame: roll.frame, ball: roll.ball }))}
      marker-end="url(#arrowhead)"
    />
  }
}

// Hops over the tops of the boxes in a row, or swings out to the right to reach a later row.
fn curve(from: Rect, to: Rect) -> Text {
  if from.y == to.y {
    (x, end_x, y) = (from.center_x() + 6.0, to.center_x() - 4.0, from.y + 8.0)
    return "M{x} {y}Q{(x + end_x) / 2.0} {y - 18.0 - (end_x - x) * 0.12} {end_x} {y}"
  }

  (x, y) = (from.center_x() + 14.0, from.bottom() - 8.0)
  (end_x, end_y) = (to.center_x() + 12.0, to.y + 8.0)
  "M{x} {y}Q{max(x, end_x) + 8.0 + (end_y - y) * 0.2} {(y + end_y) / 2.0} {end_x} {end_y}"
}
