// One of the small boxes, with whatever is written in it.
import ../pen
import ../play
import ../rules/marks { Mark }
import ../rules/notes { in_order }
import ../rules/sheet { Box }
import ../screen
import ./layout { Rect }
import ./shapes { Area, Handwriting }
import ./words { box_name, spoken }

pub view RollBox(box: Box) {
  live place = screen.layout.box(box)
  live is_selected = pen.selected == box
  live is_dry = play.sheet.mark(box) is not none
  live mark = play.reading.mark(box)
  live pencil = in_order(play.notes.candidates(box, play.reading))
  live is_illegal =
    not @is_dry and @mark is not none and play.audit.lines[box.bowler].illegal_frames.has(box.frame)
  live remark = if @is_dry {
    ", still dry"
  } else if @is_illegal {
    ", which can't be bowled"
  } else {
    ""
  }

  <g
    id={pen.id_of(box)}
    class="roll"
    class.illegal={@is_illegal}
    role="button"
    tabindex={if @is_selected { 0 } else { -1 }}
    aria-current={@is_selected}
    aria-label="{box_name(box, play.dealt.names)}: {contents(@mark, @pencil)}{@remark}"
    on.click={pen.select(box)}
    on.keydown.enter={pen.select(box)}
    on.focus={pen.select(box)}
  >
    <Area class="box" of={@place}/>
    if @mark is some(mark) {
      <Handwriting
        class={if @is_dry { "survived" } else { "ink" }}
        text={mark.symbol()}
        within={@place}
        size={30.0}
      />
    } else {
      <PencilMarks marks={@pencil} within={@place}/>
    }
  </g>
}

fn contents(written: Mark?, pencil: [Mark]) -> Text {
  if written is some(mark) { return spoken(mark) }
  if pencil.is_empty() { "erased" } else { "maybe {pencil.map(spoken).join(", ")}" }
}

view PencilMarks(marks: [Mark], within: Rect) {
  <g class="pencil">
    for i, mark in marks key mark {
      slot = within.slot(i, marks.size)
      <Handwriting
        text={mark.symbol()}
        within={slot}
        size={min(17.0, min(slot.width * 1.15, slot.height * 0.75))}
      />
    }
  </g>
}
