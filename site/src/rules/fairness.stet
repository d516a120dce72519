// Proves that the checks on the page agree with the answers, which they never look at.
import ./audit { Audit, are_true_totals }
import ./bowling { Frame, Game }
import ./counts { all_are_just }
import ./knowledge { Knowledge }
import ./notes { Notes }
import ./options { Options }
import ./puzzle { Puzzle }
import ./sheet { Line }

// While the ink is right, nothing is in red, and the totals that fill themselves in are true.
pub proof fn right_ink_gives_true_totals(puzzle: Puzzle, notes: Notes) {
  require puzzle.agrees_with(notes)

  spec audit = Audit.of(Knowledge(notes.laid_over(puzzle.sheet)))
  claim notes.laid_over(puzzle.sheet).fits(puzzle.team)
  claim audit.is_clean()
  claim every bowler, game in puzzle.team { are_true_totals(audit.lines[bowler].totals, game) }
}

// The game that takes the first option for each frame.
spec fn first_game(options: Options) -> Game? {
  Game.of(options.frames.map(frames => frames.first() else Frame { first: 0 }))
}

proof fn full_line_is_one_game(line: Line, options: Options) {
  require line.is_full(), options.mirror(line)
  require every frames in options.frames { not frames.is_empty() }
  claim first_game(options) is some(game)
    and options.are_just(game)
    and every at, cell in line.cells { cell.matches(game.frames[at], at) }
}

// `stand_in` is never used, but a list of games needs something for a line that isn't one.
proof fn clean_full_sheet_fits(known: Knowledge, stand_in: Game) {
  require known.sheet.is_full(), not known.lines.is_empty()
  require every bowler, line in known.sheet.lines { known.lines[bowler].mirror(line) }
  require Audit.of(known) returns _, Audit.of(known).is_clean()
  claim any team: List<Game> { known.sheet.fits(team) }

  spec team = known.lines.map(options => first_game(options) else stand_in)
  prove every bowler, line in known.sheet.lines {
    known.lines[bowler].are_just(team[bowler])
      and every at, cell in line.cells { cell.matches(team[bowler].frames[at], at) }
  } by {
    full_line_is_one_game(line, known.lines[bowler])
  }
}

// A player who has filled every box either has won, or is shown something in red.
pub proof fn full_sheet_is_solved_or_red(puzzle: Puzzle, notes: Notes, known: Knowledge) {
  require notes.laid_over(puzzle.sheet) returns _, known.sheet == notes.laid_over(puzzle.sheet)
  require Knowledge(known.sheet) returns _, known == Knowledge(known.sheet)
  require known.sheet.is_full(), Audit.of(known) returns _, Audit.of(known).is_clean()
  claim puzzle.is_solved_by(notes)

  if puzzle.team.first() is some(game) { clean_full_sheet_fits(known, game) }
}
