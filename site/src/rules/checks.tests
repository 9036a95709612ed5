fn advised_on(answer: Answer) -> List<Question> {
  Question.all.filter(question => question.advice(answer, 30) is not none)
}

fn queued_on(answer: Answer) -> List<Question> {
  Question.all.filter(question => question.queue(answer) is not none)
}

test "only bad news brings advice or a queue" {
  expect advised_on(:yes) == [:hazard]
  expect advised_on(:no) == [:curb, :step_free, :shelter, :in_sight, :waiting]
  expect queued_on(:yes) == [:narrows]
  expect queued_on(:no) == [:curb]
}
