import widgets/dialog
import widgets/toasts
import widgets/tooltips
import ./coach
import ./commands
import ./play
import ./restart
import ./views/finish { Finish }
import ./views/hint_slip { HintSlip }
import ./views/keypad { Keypad }
import ./views/masthead { Masthead }
import ./views/paper { Paper }
import ./views/sums { Sums }
import ./views/welcome { Welcome }

// Nothing on the page starts a sheet over until the player has said yes.
claim before restart.start_over() { dialog.confirm returned true }

view Page() {
  <div class="table light" on.keydown={commands.press(event)}>
    <Masthead/>
    <main class.hinting={coach.hint is not none} class.solved={play.is_solved}>
      <Paper/>
      <div class="dock"><Keypad/></div>
      <aside>
        if play.is_solved {
          <Finish/>
        } else if coach.hint is some(hint) {
          <HintSlip hint={hint}/>
        } else {
          <Welcome/>
        }
      </aside>
      <Sums/>
    </main>
    <dialog.ConfirmDialog/>
    <toasts.ToastList/>
    <tooltips.Tooltips/>
  </div>
}
