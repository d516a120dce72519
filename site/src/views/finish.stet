// The end of a sheet: a strike, and the night's results.
import ../play
import ../rules/bowling { last_frame }
import ../rules/deal { SheetId, SheetNumber }
import ../shelf
import ./lane { Lane }

data Standing { key name: Text, score: Int, strikes: Int, spares: Int }

// The highest score comes first. Strikes and spares are counted as they're marked, so the last
// frame may have several.
fn standings() -> List<Standing> {
  team = play.dealt.puzzle.team
  List
    .filled_by(team.size, bowler => {
      marks = play.reading.lines[bowler].cells.flat_map(cell => cell.marks.filter_map(mark => mark))
      Standing {
        name: play.dealt.names[bowler],
        score: team[bowler].total(last_frame),
        strikes: marks.count(mark => mark == :strike),
        spares: marks.count(mark => mark == :spare),
      }
    })
    .sorted_by(standing => -standing.score)
}

pub view Finish() {
  live results = standings()

  // On a small screen the results are above the sheet, where they might not be seen.
  task come_into_view { Window.scroll_into_view("finish") }

  <section id="finish" class="slip finish">
    <Lane/>
    <p class="lead" role="status">"Every roll recovered!"</p>
    <p id="summary">
      "{play.dealt.team_name} scored {@results.sum(standing => standing.score)}. "
      if play.hints_taken == 0 {
        "You didn't take a single hint."
      } else {
        "You took {play.hints_taken.with_noun("hint", "hints")}."
      }
    </p>
    <ul class="list">
      for standing in @results {
        <li>
          <div>
            "{standing.name} "
            <small>
              "{standing.strikes.with_noun("strike", "strikes")}, {standing.spares.with_noun("spare", "spares")} "
            </small>
          </div>
          <b>"{standing.score}"</b>
        </li>
      }
    </ul>
    <a
      class="button primary"
      href={shelf.address_of(SheetId {
        ..shelf.id,
        number: SheetNumber.of(shelf.id.number + 1) else 1,
      })}
    >
      "Spill another"
    </a>
  </section>
}
