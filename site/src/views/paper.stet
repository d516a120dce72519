// The score sheet: its printed form, the drink on it, and what's written there.
import ../pen
import ../play
import ../rules/bowling { FrameIndex, frame_count, last_frame }
import ../rules/sheet { Sheet, boxes_in }
import ../shelf
import ./layout { Layout, Rect }
import ./roll_box { RollBox }
import ./shapes { Area, Handwriting, Print }
import ./stain { Stain }

fn erased_spots(sheet: Sheet, layout: Layout) -> List<Rect> {
  var spots = sheet.boxes().filter(box => sheet.mark(box) is none).map(box => layout.box(box))
  for bowler, line in sheet.lines {
    for frame, cell in line.cells {
      if cell.total is none { spots.push(layout.total(bowler, frame)) }
    }
  }

  spots
}

pub view Paper() {
  live layout = play.layout
  live soaked = erased_spots(play.sheet, @layout)
  live wet = erased_spots(play.reading, @layout)

  <div class="paper">
    <Stain layout={@layout} soaked={@soaked} wet={@wet}/>
    <svg
      class="sheet"
      viewBox="0 0 {@layout.width()} {@layout.height()}"
      role="group"
      aria-label="Score sheet"
    >
      <Title/>
      <Form/>
      for bowler in 0..@layout.bowlers {
        for frame in 0..frame_count {
          for box in boxes_in(bowler, frame) key box.ball { <RollBox box={box}/> }
          <Total bowler={bowler} frame={frame}/>
        }
      }
      <Tape/>
      <Area class="cursor" class.penciling={pen.is_pencil} of={@layout.box(pen.selected)} rx="5"/>
    </svg>
  </div>
}

view Title() {
  live left = play.layout.margin() + 2.0

  <text class="league" x={@left} y="32">
    "STARLITE LANES ✦ {shelf.id.level.label.upper_ascii()} No. {shelf.id.number}"
  </text>
  <text class="team" x={@left} y="66">{play.dealt.team_name}</text>
}

view Form() {
  live layout = play.layout

  <g aria-hidden="true">
    for frame in 0..frame_count {
      <Area class="heading" of={@layout.frame_number(frame)}/>
      <Print class="frame-number" within={@layout.frame_number(frame)}>"{frame + 1}"</Print>
    }
    for bowler, name in play.dealt.names key bowler {
      <Area class="rule" of={@layout.name(bowler)}/>
      <Print class="name" within={@layout.name(bowler)}>{name}</Print>
      for frame in 0..frame_count { <Area class="rule" of={@layout.cell(bowler, frame)}/> }
    }
  </g>
}

view Total(bowler: Size, frame: FrameIndex) {
  live place = play.layout.total(bowler, frame)

  if play.sheet.lines[bowler].cells[frame].total is some(total) {
    <g
      id="total-{bowler}-{frame}"
      class="total"
      role="img"
      aria-label="{play.dealt.names[bowler]}, total after frame {frame + 1}: {total}"
    >
      <Handwriting class="survived" text="{total}" within={@place} size={23.0}/>
    </g>
  }
}

// The pin machine's printout, which was stuck on after the spill.
view Tape() {
  live layout = play.layout

  <Area class="tape" of={@layout.tape_label().joined(@layout.count(last_frame))}/>
  <Print class="tape-label" within={@layout.tape_label()}>
    if @layout.is_tall { "PINS" } else { "TEAM PINS" }
  </Print>
  for frame, count in play.sheet.counts key frame {
    <g
      class="count"
      role="img"
      aria-label="The team knocked down {count} pins in frame {frame + 1}"
    >
      <Print within={@layout.count(frame)}>"{count}"</Print>
    </g>
  }
}
