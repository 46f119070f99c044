test "a request or an answer that an earlier release saved means what it did" {
  expect Standing.upgrade(:asked) == Standing { is_asked: true, answer: none }
  expect Standing.upgrade(:offered) == Standing { is_asked: false, answer: :offered }
  expect Standing.upgrade(:declined) == Standing { is_asked: false, answer: :declined }
}
