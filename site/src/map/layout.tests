import ../helpers/sketches { Entries, SmallId, board_of, generated_board }

expect Layout(Survey(board_of([]))).boxes.size == 0

test "a wire that skips a row goes round the box there" {
  found = Layout(Survey(board_of(["checked 2 3", "checked 3", ""])))
  expect found.boxes.values().map(spot => spot.y) == [0, row_pitch, 2 * row_pitch]
  expect found.wires.map(wire => wire.passes.size) == [0, 1, 0]
}

test "no box is off the map, or covers another box or a wire" (entries: Entries, goal: SmallId?) {
  found = Layout(Survey(generated_board(entries)), goal: goal)
  passes = found.wires.flat_map(wire => wire.passes)
  for _, box in found.boxes {
    expect box_width / 2 <= box.x <= found.width - box_width / 2
    expect found.boxes.count((_, it) => it.y == box.y and (it.x - box.x).abs() <= box_width) == 1
    expect not passes.any(it => it.y == box.y and (it.x - box.x).abs() <= box_width / 2)
  }
}

test "a best route only ever goes down the map" (entries: Entries) {
  survey = Survey(generated_board(entries))
  found = Layout(survey)
  for step in survey.plan.steps {
    expect step.assumes().all(id => found.boxes[id].y > found.boxes[step.id].y)
  }
}

test "a route is laid out as if the board had nothing else" {
  found =
    Layout(Survey(board_of(["sketched 4 5, checked 2 3", "given", "checked 2", "", ""])), goal: 1)
  alone = Layout(Survey(board_of(["checked 2 3", "given", "checked 2"])))
  expect found.boxes == alone.boxes and (found.width, found.height) == (alone.width, alone.height)
  expect found.scope[1] == [1] and found.wires.size == 3
}

test "a route's map has its lemmas, its arguments and their wires, and no others" (
  entries: Entries,
  goal: SmallId,
) {
  survey = Survey(generated_board(entries))
  (found, steps) = (Layout(survey, goal: goal), survey.plan.route(goal))
  expect found.boxes.keys().sorted() == steps.map(step => step.id).sorted()
    and found.boxes[goal].y == 0
  for step in steps {
    for at, argument in survey.board.lemmas[step.id - 1].arguments {
      is_bold = step.basis == :argument(argument)
      links =
        found.wires.map(wire => wire.link).filter(it => it.user == step.id and it.argument == at)
      expect found.scope[step.id].has(at) == is_bold
      expect links.map(it => it.assumed) == argument.assumes.filter(_ => is_bold)
    }

    expect step.assumes().all(id => found.boxes[id].y > found.boxes[step.id].y)
  }
}
