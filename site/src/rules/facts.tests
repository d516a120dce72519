test "a description is true of every option" (picks: List<u8>, is_last: Bool) {
  at = if is_last { 9 } else { 0 }
  legal = legal_at(at)
  frames = Set.of(picks.map(pick => legal[Int(pick) % legal.size])).keys()
  cases = describe(frames, at)
  expect frames.all(frame => cases.any(facts => facts.all(fact => fact.holds_for(frame, at))))
}
