// The two sums that the selected frame is part of, as far as the marks on the sheet take them.
import ../pen
import ../play
import ../rules/audit { Verdict, score_range }
import ../rules/bowling { FrameIndex }
import ../rules/options { Options, Range }
import ../rules/spans { span_holding }
import ../rules/tally { Tally }
import ./sum_line { SumLine, Term }
import ./words { difference, frames_name }

pub view Sums() {
  <div class="sums">
    <TotalsSum bowler={pen.selected.bowler} at={pen.selected.frame}/>
    <CountSum bowler={pen.selected.bowler} at={pen.selected.frame}/>
  </div>
}

fn figure(range: Range?) -> Text {
  if range?.exact() is some(number) { "{number}" } else { "?" }
}

fn frame_term(options: Options, at: FrameIndex, is_key: Bool) -> Term {
  tally = Tally.of(options, at)
  sum = tally.terms.map(term => if term is some(pins) { "{pins}" } else { "?" }).join(" + ")
  note = match tally.kind {
    :unknown => ""
    :extra => sum
    else => "{tally.kind.name}: {sum}"
  }

  Term { label: "Frame {at + 1}", figure: figure(score_range(options, at)), note, is_key }
}

view TotalsSum(bowler: Size, at: FrameIndex) {
  live line = play.sheet.lines[bowler]
  live options = play.at_a_glance.lines[bowler]

  <section id="totals-sum" class="slip">
    <h2>"{play.dealt.names[bowler]}'s totals"</h2>
    if span_holding(@line, at) is some(span) {
      <p>
        "{frames_name(span, "Frame")} scored {difference(span, @line)}."
        <Outcome verdict={play.audit.lines[bowler].verdicts[span.end - 1]}/>
      </p>
      <SumLine
        terms={List.filled_by(
          span.end - span.from,
          i => frame_term(@options, span.from + i, span.from + i == at),
        )}
        total={span.points(@line)}
      />
    } else {
      <p>"No total survived from frame {at + 1} on."</p>
      <SumLine terms={[frame_term(@options, at, true)]} total={none}/>
    }
  </section>
}

view CountSum(bowler: Size, at: FrameIndex) {
  live count = play.sheet.counts[at]
  live terms = List.filled_by(play.dealt.names.size, mate => Term {
    label: play.dealt.names[mate],
    figure: figure(play.at_a_glance.lines[mate].pins(at)),
    is_key: mate == bowler,
  })

  <section id="count-sum" class="slip">
    <h2>"The pin machine"</h2>
    <p>
      "The team knocked down {@count.with_noun("pin", "pins")} in frame {at + 1}."
      <Outcome verdict={play.audit.counts[at]}/>
    </p>
    <SumLine terms={@terms} total={@count}/>
  </section>
}

view Outcome(verdict: Verdict) {
  match verdict {
    :right => <strong class="success">" That adds up."</strong>
    :wrong => <strong class="danger">" Your marks can't make that."</strong>
    :unsettled => {}
  }
}
