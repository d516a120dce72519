// Points out on the sheet what a sum is made of, with an arrow to each bonus roll.
import ../coach
import ../pen
import ../play
import ../rules/bowling { FrameIndex }
import ../rules/hints { Step }
import ../rules/knowledge { Clue }
import ../rules/options { Options }
import ../rules/sheet { Box, Sheet }
import ../rules/spans { Span, span_holding }
import ../rules/tally { Tally }
import ../screen
import ./layout { Rect }
import ./shapes { Area }

// The sums in view are those of the hint's step, or else those of the selected frame.
live clues: List<Clue> = match coach.hint {
  some(:deduction(deduction)) if not deduction.steps.is_empty() => [
    deduction.steps[max(coach.stage - 1, 0)].clue,
  ]
  else => clues_for(pen.selected, play.sheet)
}

fn clues_for(box: Box, sheet: Sheet) -> List<Clue> {
  var found: List<Clue> = [:count(box.bowler, box.frame)]
  if span_holding(sheet.lines[box.bowler], box.frame) is some(span) {
    found.push(:totals(box.bowler, span))
  }

  found
}

// This goes under the writing.
pub view Highlights() {
  <g class="highlights">
    for i, clue in @clues key i {
      match clue {
        :totals(bowler, span) => <SpanEnds bowler={bowler} span={span}/>
        :count(_, frame) => <Area data-count={frame} of={screen.layout.count(frame)}/>
      }
    }
  </g>
}

view SpanEnds(bowler: Size, span: Span) {
  for end in [span.from, span.end] if end > 0 {
    <Area data-total="{bowler}-{end - 1}" of={screen.layout.total(bowler, end - 1)}/>
  }
}

// This goes over it.
pub view Arrows() {
  <g class="arrows">
    <marker
      id="arrowhead"
      viewBox="0 0 8 8"
      refX="5"
      refY="4"
      markerWidth="4"
      markerHeight="4"
      orient="auto"
    >
      <path d="M0 0L8 4L0 8Z"/>
    </marker>
    if coach.step is some(step) {
      <StepMarks step={step}/>
    } else {
      box = pen.selected
      <BonusArrows bowler={box.bowler} at={box.frame} options={play.at_a_glance.lines[box.bowler]}/>
    }
  </g>
}

// Rings the frames that a hint's sum is about, and draws the bonuses that it finds.
view StepMarks(step: Step) {
  live layout = screen.layout

  match step.clue {
    :totals(bowler, span) => {
      <Area
        class="ring"
        rx="8"
        of={@layout.cell(bowler, span.from).joined(@layout.cell(bowler, span.end - 1))}
      />
      for at in span.from..span.end {
        <BonusArrows bowler={bowler} at={at} options={step.after.lines[bowler]}/>
      }
    }
    :count(_, frame) => <Area
      class="ring"
      rx="8"
      of={@layout.cell(0, frame).joined(@layout.count(frame))}
    />
  }
}

view BonusArrows(bowler: Size, at: FrameIndex, options: Options) {
  live tally = Tally.of(options, at)
  live earner =
    screen.layout.box(Box { bowler, frame: at, ball: if @tally.kind == :spare { 1 } else { 0 } })

  for roll in @tally.bonus key roll {
    <path
      class="bonus"
      data-to="{bowler}-{roll.frame}-{roll.ball}"
      d={curve(@earner, screen.layout.box(Box { bowler, frame: roll.frame, ball: roll.ball }))}
      marker-end="url(#arrowhead)"
    />
  }
}

// Hops over the tops of the boxes in a row, or swings out to the right to reach a later row.
fn curve(from: Rect, to: Rect) -> Text {
  if from.y == to.y {
    (x, end_x, y) = (from.center_x() + 6.0, to.center_x() - 4.0, from.y + 8.0)
    return "M{x} {y}Q{(x + end_x) / 2.0} {y - 14.0 - (end_x - x) * 0.05} {end_x} {y}"
  }

  (x, y) = (from.center_x() + 14.0, from.bottom() - 8.0)
  (end_x, end_y) = (to.center_x() + 12.0, to.y + 8.0)
  "M{x} {y}Q{max(x, end_x) + 8.0 + (end_y - y) * 0.2} {(y + end_y) / 2.0} {end_x} {end_y}"
}
