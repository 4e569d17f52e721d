fn lemma_at(stages: [Stage]) -> Lemma {
  arguments = stages.map(stage => Argument { title: stage.name, stage, assumes: [] })
  Lemma { id: 1, title: "A", arguments }
}

fn stages_of(lemma: Lemma) -> List<Stage> { lemma.arguments.map(argument => argument.stage) }

expect lemma_at([]).lane() == :stage(:conjectured)
expect lemma_at([:sketched, :checked, :written]).lane() == :stage(:checked)

test "moving back takes along only the arguments that were further on" {
  var lemma = lemma_at([:checked, :sketched, :checked])
  lemma.move_to(:stage(:written))
  expect stages_of(lemma) == [:written, :sketched, :written]
}

test "moving forward advances no argument by itself" {
  var lemma = lemma_at([:sketched])
  expect lemma.needs_argument_for(:stage(:checked))
  lemma.move_to(:stage(:checked))
  expect lemma.lane() == :stage(:sketched)
}

test "a refuted lemma keeps its arguments, and is no longer given" {
  var lemma = lemma_at([:checked])
  lemma.move_to(:given)
  expect lemma.is_given()
  lemma.move_to(:refuted)
  expect lemma.lane() == :refuted and not lemma.is_given()
  expect stages_of(lemma) == [:checked]
}

test "an edited argument keeps its place, or is added if the original has gone" {
  var lemma = lemma_at([:sketched, :written])
  original = copy lemma.arguments[0]
  lemma.record(Argument { ..original, stage: :checked }, original: original)
  expect stages_of(lemma) == [:checked, :written]
  lemma.record(Argument { ..original, stage: :conjectured }, original: original)
  expect stages_of(lemma) == [:checked, :written, :conjectured]
}

test "of two arguments that are alike, only one is replaced or discarded" {
  var lemma = lemma_at([:sketched, :sketched, :sketched])
  twin = copy lemma.arguments[0]
  lemma.record(Argument { ..twin, stage: :checked }, original: twin)
  expect stages_of(lemma) == [:checked, :sketched, :sketched]
  lemma.discard(twin)
  expect stages_of(lemma) == [:checked, :sketched]
}
