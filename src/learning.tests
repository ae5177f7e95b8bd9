const asked = Detail { question_id: "nodes", wording: "How many nodes?", asked_in: "1" }
const answered = Detail { ..asked, asked_in: none, answer: "Four" }
const helped = Detail { ..answered, is_helpful: true }
const another = Detail { ..asked, question_id: "queue" }

test "asking and a helpful up-front answer count alike" {
  expect is_up_front([[asked], [helped], [asked]], "nodes")
  expect not is_up_front([[asked], [helped], [answered], [another], []], "nodes")
  expect not is_up_front([], "nodes")
}

test "a question counts once per thread" {
  expect times_needed([[helped, asked, asked]], "nodes") == 1
}

test "the tenth thread counts, and the eleventh doesn't" {
  needed: List<List<Detail>> = [[asked], [asked], [asked]]
  expect is_up_front(List.filled(7, List<Detail>()) + needed, "nodes")
  expect not is_up_front(List.filled(8, List<Detail>()) + needed, "nodes")
}

test "having to ask again outranks an up-front answer" {
  expect use_in([helped, asked], "nodes") == :asked
  expect use_in([another, helped], "nodes") == :helped
  expect use_in([answered, another], "nodes") == :answered
  expect use_in([another], "nodes") == :unused
}
