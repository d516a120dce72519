import widgets/toasts
import widgets/tooltips
import ./commands
import ./views/keypad { Keypad }
import ./views/paper { Paper }

view Page() {
  <div class="table light" on.keydown={commands.press(event)}>
    <header class="masthead"><h1>"The Soggy " <span>"Bowling Sheet"</span></h1></header>
    <main>
      <Paper/>
      <div class="dock"><Keypad/></div>
    </main>
    <toasts.ToastList/>
    <tooltips.Tooltips/>
  </div>
}
