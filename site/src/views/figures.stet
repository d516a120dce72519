// The running totals and the machine's counts, each with a verdict on the ink so far.
import ../play
import ../rules/audit { Verdict }
import ../rules/bowling { FrameIndex, last_frame }
import ../screen
import ./layout { Rect }
import ./shapes { Area, Handwriting, Print }

table remark(verdict: Verdict) -> Str {
  :unsettled => ""
  :right     => ", which adds up"
  :wrong     => ", which doesn't add up"
}

pub view Total(bowler: Size, frame: FrameIndex) {
  live place = screen.layout.total(bowler, frame)
  live is_dry = play.sheet.lines[bowler].cells[frame].total is not none
  live verdict = play.audit.lines[bowler].verdicts[frame]

  if play.audit.lines[bowler].totals[frame] is some(total) {
    <g
      id="total-{bowler}-{frame}"
      class="total {@verdict.name}"
      class.worked-out={not @is_dry}
      role="img"
      aria-label="{play.dealt.names[bowler]}'s total after frame {frame + 1}: {total}{remark(@verdict)}"
    >
      <Handwriting text="{total}" within={@place} size={23.0}/>
      <VerdictSign verdict={@verdict} within={@place}/>
    </g>
  }
}

// The pin machine's printout, which was stuck on after the spill.
pub view Tape() {
  live layout = screen.layout

  <Area class="tape" of={@layout.tape_label().joined(@layout.count(last_frame))}/>
  <Print class="tape-label" within={@layout.tape_label()}>
    if @layout.is_tall { "PINS" } else { "TEAM PINS" }
  </Print>
}

pub view Counts() {
  live layout = screen.layout

  for frame, count in play.sheet.counts key frame {
    verdict = play.audit.counts[frame]
    <g
      id="count-{frame}"
      class="count {verdict.name}"
      role="img"
      aria-label="The team knocked down {count} pins in frame {frame + 1}{remark(verdict)}"
    >
      <Print within={@layout.count(frame)}>"{count}"</Print>
      <VerdictSign verdict={verdict} within={@layout.count(frame)}/>
    </g>
  }
}

view VerdictSign(verdict: Verdict, within: Rect) {
  <g class="sign" transform="translate({within.right() - 11.0} {within.bottom() - 13.0})">
    match verdict {
      :right => <path d="M-6 0L-2 5L5-6"/>
      :wrong => <path d="M-5-5L5 5M5-5L-5 5"/>
      :unsettled => {}
    }
  </g>
}
