// Lets a test write a game as a scorer would.
import ./bowling { Game, legal_frames }
import ./marks { written }

// Reads ten frames, such as "X 7/ 9- …".
pub fn game(text: Str) -> Game {
  words = text.replace("-", "–").split(' ').list().map(word => "{word}")
  var frames = List<bowling.Frame>()
  for at, word in words {
    frame = legal_frames(at).first_where(frame => written(frame, at) == word)
    frames.push(frame else panic("{word} isn't a frame"))
  }

  Game.of(frames) else panic("a game has ten frames")
}
