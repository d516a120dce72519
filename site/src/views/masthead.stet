// The title, the ways to another sheet, and the buttons for Start over, the link and the help.
import browser
import icons { Icon }
import widgets/toasts
import ../play
import ../restart
import ../rules/deal { Level, SheetId, SheetNumber }
import ../shelf
import ./help { Help }

pub view Masthead() {
  var shows_help = false

  <header class="masthead">
    <hgroup>
      <h1>"The Soggy " <span>"Bowling Sheet"</span></h1>
      <p>"Work out every washed-away roll."</p>
    </hgroup>
    <nav class="levels" aria-label="Levels">
      for level in Level.all {
        <a
          href={shelf.address_of(shelf.latest_in(level))}
          aria-current={level == shelf.id.level}
          data-tip="{level.bowlers} bowlers"
        >
          {level.label}
        </a>
      }
    </nav>
    <nav class="numbers" aria-label="Sheets">
      <SheetLink step={-1} label="Previous sheet"><Icon name={icons.chevron_left}/></SheetLink>
      <span>"No. {shelf.id.number}"</span>
      <SheetLink step={1} label="Next sheet"><Icon name={icons.chevron_right}/></SheetLink>
    </nav>
    <div class="actions">
      <button
        aria-label="Start over"
        data-tip="Start over"
        disabled={play.notes.boxes.is_empty()}
        on.click={restart.ask_to_start_over()}
      >
        <Icon name={icons.rotate_ccw}/>
      </button>
      <button
        aria-label="Copy a link to this sheet"
        data-tip="Copy a link to this sheet"
        on.click={await copy_link()}
      >
        <Icon name={icons.link}/>
      </button>
      <button aria-label="How to play" data-tip="How to play" on.click={@shows_help = true}>
        <Icon name={icons.circle_question_mark}/>
      </button>
    </div>
  </header>
  if @shows_help { <Help on.close={@shows_help = false}/> }
}

view SheetLink(step: Int, label: Str, children: view()) {
  if SheetNumber.of(shelf.id.number + step) is some(number) {
    <a href={shelf.address_of(SheetId { ..shelf.id, number })} aria-label={label} data-tip={label}>
      children()
    </a>
  } else {
    <span class="dead-end">children()</span>
  }
}

fn copy_link() {
  link = "{browser.window.origin}{shelf.address_of(shelf.id)}"
  if await Clipboard.write(link) {
    toasts.show("Link copied. It opens this sheet without your answers.", kind: :success)
  } else {
    toasts.show(
      "This browser wouldn't copy it, but the page's own address is the link.",
      kind: :warning,
    )
  }
}
