// Shows a hint: first where to look, then each sum in turn, and then what to write.
import icons { Icon }
import ../coach
import ../play
import ../rules/chains { Answer }
import ../rules/hints { Deduction, Hint, Step }
import ../rules/knowledge { Clue }
import ../rules/notes { might_be_spare }
import ../rules/sheet { Box }
import ./explain { explain }
import ./phrases { mark_words }
import ./sum_line { SumLine }
import ./words { box_name, frames_name, short_box_name }

pub view HintSlip(hint: Hint) {
  <section class="slip hint" aria-label="Hint">
    <header>
      <h2>
        "Hint"
        if coach.last_stage > 1 and coach.stage > 0 { ", step {coach.stage} of {coach.last_stage}" }
      </h2>
      <button
        class="ghost icon small"
        aria-label="Close the hint"
        on.click={coach.return_to_sheet()}
      >
        <Icon name={icons.x}/>
      </button>
    </header>
    <div class="words" aria-live="polite" key={coach.stage}>
      match hint {
        :mistake(box) => {
          <p class="lead">"Something went astray."</p>
          <p>"The ink in {box_name(box, play.dealt.names)} is wrong."</p>
          <SpareAdvice box={box}/>
        }
        :omission(box, _) => {
          <p class="lead">"A roll is missing."</p>
          <p>"The pencil marks in {box_name(box, play.dealt.names)} leave out the true one."</p>
          <SpareAdvice box={box}/>
        }
        :deduction(deduction) => <Reasoning deduction={deduction}/>
      }
      <div class="more" aria-hidden="true">
        <span><Icon name={icons.arrow_down}/>"More below"</span>
      </div>
    </div>
    if hint is :deduction(deduction) and coach.stage == coach.last_stage {
      <Answers answers={deduction.answers}/>
    }
    <footer>
      if coach.can_pencil_in {
        <button class="pencil-in" on.click={pencil_in()}>"Pencil it in"</button>
      }
      if coach.stage > 0 { <button on.click={coach.go_back()}>"Back"</button> }
      <button id="go-on" class="primary" autofocus on.click={coach.go_on()}>
        {next_label(hint, coach.stage, coach.last_stage)}
      </button>
    </footer>
  </section>
}

view SpareAdvice(box: Box) {
  if might_be_spare(play.notes, play.reading, box) {
    <p>
      "A number there says that the ball left pins standing. If it cleared them, write a spare."
    </p>
  }
}

// The button goes once it's pressed, so it hands the focus on.
fn pencil_in() {
  coach.pencil_in()
  Window.focus("go-on")
}

fn next_label(hint: Hint, stage: Int, last_stage: Int) -> Str {
  if hint is :mistake(_) { return "Rub it out" }
  if hint is :omission(_, _) { return "Rub them out" }
  if stage == last_stage { return "Write it in" }
  if stage == 0 { "Show me how" } else { "Next step" }
}

view Reasoning(deduction: Deduction) {
  if coach.stage == 0 {
    <Nudge deduction={deduction}/>
  } else if coach.step is some(step) {
    <StepWorking step={step} deduction={deduction}/>
  } else if deduction.relies_on_pencil {
    <p>
      "This comes from your pencil marks. With the marks that the frame has, they leave nothing else."
    </p>
  } else {
    <p>"Nothing else can go in this box, with the marks that the frame has."</p>
  }
}

view Answers(answers: [Answer]) {
  <ul class="answers">
    for i, answer in answers key answer.box {
      name = short_box_name(answer.box, answers.get(i - 1)?.box, play.dealt.names)
      <li>"{name}: " <b>{mark_words(answer.mark)}</b></li>
    }
  </ul>
}

view Nudge(deduction: Deduction) {
  live box = deduction.subject

  <p class="lead">
    "You can work out a roll in {play.dealt.names[@box.bowler]}'s frame {@box.frame + 1}."
  </p>
  match deduction.steps {
    [] if deduction.relies_on_pencil => <p>"It comes from your pencil marks, with no sum."</p>
    [] => <p>"Its own marks are enough."</p>
    [only] => <p>"Look at {clue_name(only.clue, play.dealt.names)}."</p>
    [first, ..] => <p>
      "It takes {deduction.steps.size} steps. Start with {clue_name(first.clue, play.dealt.names)}."
    </p>
  }
  if deduction.relies_on_pencil and not deduction.steps.is_empty() { <PencilNotice/> }
}

view PencilNotice() {
  <p class="notice">"This hint relies on your pencil marks."</p>
}

fn clue_name(clue: Clue, names: [Text]) -> Text {
  match clue {
    :totals(bowler, span) => "what {names[bowler]} scored in {frames_name(span, "frame")}"
    :count(_, frame) => "the machine's count for frame {frame + 1}"
  }
}

view StepWorking(step: Step, deduction: Deduction) {
  live working = explain(step, deduction.start(), play.dealt.names)

  <p class="lead">{@working.evidence}</p>
  if deduction.relies_on_pencil { <PencilNotice/> }
  if not @working.premises.is_empty() { <p class="premises">{@working.premises.join(" ")}</p> }
  <p>{@working.reasoning}</p>
  for i, terms in @working.sums key i { <SumLine terms={terms} total={@working.total}/> }
  if not @working.rules.is_empty() { <p class="rules">{@working.rules}</p> }
  <p class="conclusions">"So {@working.conclusions.join(" ")}"</p>
}
