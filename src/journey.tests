// The times are in hours.
fn taught(helper_id: Str, learner_id: Str, written: Int, accepted: Int) -> Handover {
  start = Moment.epoch()
  Handover {
    helper_id,
    learner_id,
    written_at: start + 1h * written,
    accepted_at: start + 1h * accepted,
  }
}

// Returns the path to each stop that has an arrival, as in "sam ann bo".
fn paths(handovers: [Handover]) -> List<Text> {
  stops = follow(handovers)
  var found = List<Text>()
  for i, stop in stops {
    if stop.arrival is none { continue }
    found.push(path_to(stops, i).map(at => stops[at].member_id).join(" "))
  }

  found
}

expect follow([]).is_empty()

test "knowledge runs on through each learner, and branches where one helps twice" {
  handovers = [taught("sam", "ann", 1, 2), taught("ann", "bo", 3, 4), taught("ann", "cy", 5, 6)]
  expect paths(handovers) == ["sam ann", "sam ann bo", "sam ann cy"]
}

test "someone who was never helped has one stop, however many they help" {
  stops = follow([taught("sam", "ann", 1, 2), taught("sam", "bo", 3, 4)])
  expect stops.map(stop => stop.member_id) == ["sam", "ann", "bo"]
}

test "an answer doesn't come from what its author only learned after writing it" {
  expect paths([taught("sam", "ann", 2, 3), taught("ann", "bo", 1, 4)]) == ["sam ann", "ann bo"]
}

test "help that's accepted at the very moment of writing counts as coming first" {
  expect paths([taught("sam", "ann", 1, 2), taught("ann", "bo", 2, 2)]).last() == "sam ann bo"
}

test "of several helps, an answer follows from the last one before it was written" {
  helps = [taught("sam", "ann", 1, 2), taught("cy", "ann", 3, 4), taught("di", "ann", 3, 6)]
  expect paths(helps + [taught("ann", "bo", 5, 7)]).last() == "cy ann bo"
}

test "knowledge that comes back to a member goes on from their latest stop" {
  handovers = [
    taught("sam", "ann", 1, 2),
    taught("ann", "sam", 3, 4),
    taught("sam", "ann", 5, 6),
    taught("ann", "bo", 7, 8),
  ]
  expect paths(handovers).last() == "sam ann sam ann bo"
}

test "every answer gets one arrow, whatever the times are" (answers: List<(u8, u8, u8, u8)>) {
  handovers = answers.map(it => taught("{it.0 % 4}", "{it.1 % 4}", it.2 % 8, it.3 % 8))
  arrows = follow(handovers).filter_map(stop => stop.arrival?.handover)
  expect arrows.size == handovers.size
  for i, arrow in arrows { expect arrow == i }
}
