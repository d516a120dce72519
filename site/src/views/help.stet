// How to play, with an example that's worked through.
import widgets/dialog
import widgets/shortcuts
import ../commands
import ../rules/deal { Level }
import ./layout { Rect }
import ./shapes { Area, Handwriting }

pub view Help(on.close) {
  <dialog.Dialog class="help" aria-label="How to play" on.close={on.close()}>
    <h2 tabindex="-1" autofocus>"How to play"</h2>
    <p>
      "A spilled drink has washed most of the rolls off this score sheet. What's left is enough to get every one of them back."
    </p>
    <h3>"How bowling is scored"</h3>
    <ul>
      <li>
        "A frame is two rolls at ten pins. If some still stand, it's "
        <b>"open"</b>
        ", and scores the pins that fell. A dash is a miss."
      </li>
      <li>
        "A "
        <b>"spare"</b>
        " (/) clears them in two rolls, and earns 10 plus the next roll. It's always marked that way, so a number in the second box means that pins were left."
      </li>
      <li>
        "A "
        <b>"strike"</b>
        " (X) clears them in one, and earns 10 plus the next two rolls. It goes in the first box, and ends the frame."
      </li>
      <li>
        "In frame 10, a strike or a spare gets three rolls in all, with new pins as needed. That frame scores just the pins that fell."
      </li>
    </ul>
    <h3>"Later frames explain earlier ones"</h3>
    <Example/>
    <p>
      "Frame 1 scored 17, so it's a spare or a strike with a bonus of 7. A spare would need the next roll to be 7, and that's a 3. So it's a strike, and frame 2 is 3 then 4."
    </p>
    <h3>"The pin machine"</h3>
    <p>
      "The white tape has the pins that the whole team knocked down in each frame, with no bonuses. Frame 10 includes the extra rolls."
    </p>
    <h3>"The pencil"</h3>
    <ul>
      <li>
        <b>"Pencil marks"</b>
        " are the rolls that you still think possible in a box, if a ball was rolled there. A box with none rules nothing out. Marks under ink, or in a box that your ink has closed, don't count."
      </li>
      <li>
        "A penciled number is a spare only while it clears the pins left by a dry or inked roll before it. Until then, pencil a / if the roll might be a spare."
      </li>
      <li>
        <b>"Fill in"</b>
        " pencils every mark that could legally go in the selected frame's empty boxes, given that frame's dry marks, ink and other pencil marks. A box that has pencil marks just loses those that the other boxes leave no room for, and is never emptied. It doesn't look at totals or counts, and isn't counted as a hint."
      </li>
      <li>
        "Nothing is trimmed until you press Fill in. If the frame's pencil marks don't fit each other, or its dry marks and ink, it says so and changes nothing."
      </li>
      <li>
        "A "
        <b>"hint"</b>
        " checks your ink, and then your pencil marks. If a box's marks leave out its true roll, it shows you the box and offers to rub them out. Otherwise it reasons from your ink and pencil marks together, and says when it relies on the pencil."
      </li>
      <li>
        <b>"Pencil it in"</b>
        " keeps what a hint has found before its last step, so that you can finish by yourself. Like Fill in, it never adds to a box that has pencil marks, never writes ink, and is one Undo."
      </li>
      <li>"Ticks, crosses, totals and the finish go by ink alone."</li>
    </ul>
    <h3>"Levels"</h3>
    <p>
      "{Level.splash.label} has two bowlers and keeps most of its totals. {Level.spill.label} has three, and {Level.flood.label} has four, with long gaps between totals."
    </p>
    <h3>"Keys"</h3>
    <p>"The arrows move, and the digits write."</p>
    <shortcuts.Sheet commands={commands.listed}/>
    <footer><button class="primary" on.click={on.close()}>"Got it"</button></footer>
  </dialog.Dialog>
}

view Example() {
  <svg
    viewBox="0 0 450 84"
    role="img"
    aria-label="An erased frame with a total of 17, and then one that starts with 3. They become a strike, and 3 then 4."
  >
    <ExampleFrames left={2.0} rolls={["", "", "3", ""]} is_wet={true}/>
    <path class="then" d="M212 42H238M230 34L238 42L230 50"/>
    <ExampleFrames left={248.0} rolls={["X", "", "3", "4"]} is_wet={false}/>
  </svg>
}

view ExampleFrames(left: F64, rolls: [Str], is_wet: Bool) {
  for i, roll in rolls key i {
    box = Rect { x: left + 50.0 * F64(i), y: 2.0, width: 50.0, height: 46.0 }
    <Area class="box" class.wet={is_wet and roll.is_empty()} of={box}/>
    <Handwriting
      class={if i == 2 { "survived" } else { "ink" }}
      text={roll}
      within={box}
      size={26.0}
    />
  }
  for i in 0..2 {
    <Area class="frame" of={Rect { x: left + 100.0 * F64(i), y: 2.0, width: 100.0, height: 80.0 }}/>
  }
  <Handwriting
    class="survived"
    text="17"
    within={Rect { x: left, y: 48.0, width: 100.0, height: 34.0 }}
    size={21.0}
  />
}
