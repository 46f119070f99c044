fn upgraded(saved: StandingV1) -> Standing { store.Row.upgrade(saved) }

test "a request or an answer that an earlier release saved means what it did" {
  expect upgraded(:asked) == Standing { is_asked: true, answer: none }
  expect upgraded(:offered) == Standing { is_asked: false, answer: :offered }
  expect upgraded(:declined) == Standing { is_asked: false, answer: :declined }
}
