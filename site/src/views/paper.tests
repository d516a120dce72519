import ../rules/knowledge { Knowledge }
import ../rules/samples { sheet_of }
import ../rules/sheet { Box }

test "the drink lies on what's erased, and leaves a total once that's worked out" {
  layout = Layout { bowlers: 1, is_tall: false }
  sheet = sheet_of(["34 ?2=12"])
  first_two_frames = layout.cell(0, 1).right()
  erased_roll = layout.box(Box { bowler: 0, frame: 1, ball: 0 })
  expect wet_spots(sheet, none, layout).filter(spot => spot.x < first_two_frames)
    == [erased_roll, layout.total(0, 0)]
  expect wet_spots(sheet, Audit.of(Knowledge(sheet)), layout)
      .filter(spot => spot.x < first_two_frames)
    == [erased_roll]
}
