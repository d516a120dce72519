test "a description is true of every option, and of no other frame" (
  picks: List<u8>,
  is_last: Bool,
) {
  at = if is_last { 9 } else { 0 }
  legal = legal_at(at)
  frames = Set.of(picks.map(pick => legal[Int(pick) % legal.size])).keys()
  cases = sort_into_cases(frames, legal.filter(frame => not frames.has(frame)), at)
  expect legal.all(frame => frames.has(frame) == cases.any(case => fits(frame, case.facts, at)))
}
