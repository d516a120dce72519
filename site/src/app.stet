import widgets/toasts
import widgets/tooltips
import ./commands
import ./views/keypad { Keypad }
import ./views/masthead { Masthead }
import ./views/paper { Paper }
import ./views/sums { Sums }

view Page() {
  <div class="table light" on.keydown={commands.press(event)}>
    <Masthead/>
    <main>
      <Paper/>
      <div class="dock"><Keypad/></div>
      <Sums/>
    </main>
    <toasts.ToastList/>
    <tooltips.Tooltips/>
  </div>
}
