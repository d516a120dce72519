// What's beside the sheet when there's no hint: the idea, and how far the player has got.
import ../play

pub view Welcome() {
  <section class="slip welcome">
    <h2>"Somebody knocked over a cola"</h2>
    <p class="lead">"Recover every roll from what stayed dry."</p>
    <dl>
      <dt>"X"</dt><dd>"A strike earns 10 plus the next two rolls."</dd>
      <dt>"/"</dt><dd>"A spare earns 10 plus the next roll."</dd>
      <dt>"46"</dt><dd>"Under each frame is the running total."</dd>
      <dt class="tape">"20"</dt>
      <dd>"The tape counts the pins that the whole team knocked down in a frame."</dd>
    </dl>
    <p>"Pick a wet box and write in it. There's one answer, and you never need to guess."</p>
    <p id="progress" role="status">{progress(play.frames_left, play.audit.problem_count())}</p>
  </section>
}

fn progress(frames_left: Int, problems: Int) -> Text {
  left = if frames_left == 0 {
    "Every frame is filled in."
  } else {
    "{frames_left.with_noun("frame", "frames")} to go."
  }

  if problems == 0 { left } else { "{left} What's in red doesn't add up." }
}
