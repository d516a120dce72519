// One of the small boxes, with whatever is written in it.
import ../pen
import ../play
import ../rules/marks { Mark }
import ../rules/sheet { Box }
import ./layout { Rect }
import ./shapes { Area, Handwriting }
import ./words { box_name, spoken }

pub view RollBox(box: Box) {
  live place = play.layout.box(box)
  live is_selected = pen.selected == box
  live is_dry = play.sheet.mark(box) is not none
  live mark = play.reading.mark(box)
  live pencil = play.notes.at(box).pencil

  <g
    id={pen.id_of(box)}
    class="roll"
    role="button"
    tabindex={if @is_selected { 0 } else { -1 }}
    aria-current={@is_selected}
    aria-label="{box_name(box, play.dealt.names)}: {contents(@mark, @pencil, @is_dry)}"
    on.click={pen.select(box)}
    on.keydown.enter={pen.select(box)}
    on.focus={pen.select(box)}
  >
    <Area class="box" of={@place}/>
    if @mark is some(mark) {
      <Handwriting
        class={if @is_dry { "survived" } else { "ink" }}
        text={mark.symbol()}
        within={@place}
        size={30.0}
      />
    } else {
      <PencilMarks marks={@pencil} within={@place}/>
    }
  </g>
}

fn contents(written: Mark?, pencil: [Mark], is_dry: Bool) -> Text {
  if written is some(mark) {
    return if is_dry { "{spoken(mark)}, still dry" } else { spoken(mark) }
  }

  if pencil.is_empty() { "erased" } else { "maybe {pencil.map(spoken).join(", ")}" }
}

view PencilMarks(marks: [Mark], within: Rect) {
  <g class="pencil">
    for i, mark in marks key mark {
      slot = within.slot(i, marks.size)
      <Handwriting
        text={mark.symbol()}
        within={slot}
        size={min(17.0, min(slot.width * 1.15, slot.height * 0.75))}
      />
    }
  </g>
}
