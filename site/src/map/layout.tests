import ../rules/sketches { Entries, board_of, generated_board }

expect Layout(Survey(board_of([]))).boxes.size == 0

test "a wire that skips a row goes round the box there" {
  found = Layout(Survey(board_of(["checked 2 3", "checked 3", ""])))
  expect found.boxes.values().map(spot => spot.y) == [0, row_pitch, 2 * row_pitch]
  expect found.wires.map(wire => wire.passes.size) == [0, 1, 0]
}

test "no box is off the map, or covers another box or a wire" (entries: Entries) {
  found = Layout(Survey(generated_board(entries)))
  passes = found.wires.flat_map(wire => wire.passes)
  for _, box in found.boxes {
    expect box_width / 2 <= box.x <= found.width - box_width / 2
    expect found.boxes.count((_, it) => it.y == box.y and (it.x - box.x).abs() <= box_width) == 1
    expect not passes.any(it => it.y == box.y and (it.x - box.x).abs() <= box_width / 2)
  }
}

test "a best route only ever goes down the map" (entries: Entries) {
  survey = Survey(generated_board(entries))
  found = Layout(survey)
  for step in survey.plan.steps {
    expect step.assumes().all(id => found.boxes[id].y > found.boxes[step.id].y)
  }
}
