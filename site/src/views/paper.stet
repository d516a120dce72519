// The score sheet: its printed form, the drink on it, and what's written there.
import ../pen
import ../play
import ../rules/audit { Audit }
import ../rules/bowling { frame_count }
import ../rules/sheet { Place, Sheet, boxes_in }
import ../screen
import ../shelf
import ./figures { Counts, Tape, Total }
import ./layout { Layout, Rect }
import ./roll_box { RollBox }
import ./shapes { Area, Print }
import ./spotlight { Arrows, Highlights }
import ./stain { Stain }

// Where the drink lies on a sheet. A total is dry again if the audit has worked it out.
fn wet_spots(sheet: Sheet, audit: Audit?, layout: Layout) -> List<Rect> {
  var spots = sheet.boxes().filter(box => sheet.mark(box) is none).map(box => layout.box(box))
  for bowler, line in sheet.lines {
    for frame, cell in line.cells {
      total = if audit is some(checked) { checked.lines[bowler].totals[frame] } else { cell.total }
      if total is none { spots.push(layout.total(bowler, frame)) }
    }
  }

  spots
}

pub view Paper() {
  live layout = screen.layout
  live soaked = wet_spots(play.sheet, none, @layout)
  live wet = wet_spots(play.reading, play.audit, @layout)

  <div class="paper">
    <Stain layout={@layout} soaked={@soaked} wet={@wet}/>
    <svg
      class="sheet"
      viewBox="0 0 {@layout.width()} {@layout.height()}"
      role="group"
      aria-label="Score sheet"
    >
      <Title/>
      <Tape/>
      <Highlights/>
      <Form/>
      for bowler in 0..@layout.bowlers {
        for frame in 0..frame_count {
          for box in boxes_in(Place { bowler, frame }) key box.ball { <RollBox box={box}/> }
          <Total bowler={bowler} frame={frame}/>
        }
      }
      <Counts/>
      <Arrows/>
      <Area class="cursor" class.penciling={pen.is_pencil} of={@layout.box(pen.selected)} rx="5"/>
      if play.is_solved { <Stamp/> }
    </svg>
    if @layout.is_tall { <PinnedNames/> }
  </div>
}

view Title() {
  live left = screen.layout.margin() + 2.0

  <text class="league" x={@left} y="32">
    "STARLITE LANES ✦ {shelf.id.level.label.upper_ascii()} No. {shelf.id.number}"
  </text>
  <text class="team" x={@left} y="66">{play.dealt.team_name}</text>
}

view Stamp() {
  <g transform="translate({screen.layout.width() - if screen.layout.is_tall { 114.0 } else { 140.0 }} 42) rotate(-7)">
    <g class="stamp">
      <rect x="-102" y="-23" width="204" height="46" rx="7"/>
      <text text-anchor="middle" dy="0.36em">"RECOVERED"</text>
    </g>
  </g>
}

// On a phone the names head the columns, and stay in view while the sheet scrolls.
view PinnedNames() {
  live layout = screen.layout
  live strip = @layout.name(0)

  <div class="pinned" style.top="{100.0 * @strip.y / @layout.height()}%" aria-hidden="true">
    <svg viewBox="0 {@strip.y} {@layout.width()} {@strip.height}">
      for bowler, name in play.dealt.names key bowler {
        <Area class="heading" of={@layout.name(bowler)}/>
        <Print class="name" within={@layout.name(bowler)}>{name}</Print>
      }
    </svg>
  </div>
}

view Form() {
  live layout = screen.layout

  <g aria-hidden="true">
    for frame in 0..frame_count {
      <Area class="heading" of={@layout.frame_number(frame)}/>
      <Print class="frame-number" within={@layout.frame_number(frame)}>"{frame + 1}"</Print>
    }
    for bowler, name in play.dealt.names key bowler {
      if not @layout.is_tall {
        <Area class="rule" of={@layout.name(bowler)}/>
        <Print class="name" within={@layout.name(bowler)}>{name}</Print>
      }
      for frame in 0..frame_count { <Area class="rule" of={@layout.cell(bowler, frame)}/> }
    }
  </g>
}
