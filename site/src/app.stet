import widgets/toasts
import widgets/tooltips
import ./commands
import ./views/keypad { Keypad }
import ./views/masthead { Masthead }
import ./views/paper { Paper }

view Page() {
  <div class="table light" on.keydown={commands.press(event)}>
    <Masthead/>
    <main>
      <Paper/>
      <div class="dock"><Keypad/></div>
    </main>
    <toasts.ToastList/>
    <tooltips.Tooltips/>
  </div>
}
