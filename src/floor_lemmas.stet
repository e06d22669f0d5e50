// A change does what was asked, with the events `first`, and then goes on from `halfway`, with the
// `rest`. These lemmas carry what's known of each half over to the whole.
part of floor

proof fn news_adds_up(first: [Event], rest: [Event]) {
  claim runs_out(first + rest) == (runs_out(first) or runs_out(rest))
  claim topic_news(first + rest) == topic_news(first) + topic_news(rest)
  claim notices(first + rest) == notices(first) + notices(rest)
}

proof fn turns_follow(
  holder: Turn?,
  paused: Turn?,
  halfway: Floor,
  first: [Event],
  after: Floor,
  rest: [Event],
) {
  require tells_of_turns(holder, paused, halfway, first)
  require every event in first { event is not :granted(_) | :paused(_) | :resumed(_) }
  require tells_of_turns(halfway.holder, halfway.paused, after, rest)
  claim tells_of_turns(holder, paused, after, first + rest)
}

proof fn items_follow(halfway: Floor, first: [Event], after: Floor, rest: [Event]) {
  require not runs_out(first)
  require keeps_items(halfway.upcoming, halfway.under_way, halfway.stack, after, rest)
  claim keeps_items(halfway.upcoming, halfway.under_way, halfway.stack, after, first + rest)
  claim every item in halfway.upcoming {
    after.upcoming.has(item) or opens_item(item, after, first + rest)
  }
}

proof fn topics_follow(halfway: Floor, first: [Event], after: Floor, rest: [Event]) {
  require not runs_out(first)
  require moves_on(halfway, halfway.stack, [], after, rest)
  claim moves_on(halfway, halfway.stack, topic_news(first), after, first + rest)
}

proof fn queues_follow(halfway: Floor, first: [Event], after: Floor, rest: [Event]) {
  require first.count(event => event is :granted(_)) == 0
  require keeps_queues(
    halfway.waiting,
    [],
    if runs_out(rest) { halfway.stack } else { [] },
    after,
    rest,
  )
  claim keeps_queues(
    halfway.waiting,
    notices(first),
    if runs_out(rest) { halfway.stack } else { [] },
    after,
    first + rest,
  )
}

proof fn requests_follow(halfway: Floor, first: [Event], after: Floor, rest: [Event]) {
  require every request in halfway.waiting {
    is_waiting_or_called(after, request, rest) or was_dropped(request, rest)
  }

  claim every request in halfway.waiting {
    is_waiting_or_called(after, request, first + rest) or was_dropped(request, first + rest)
  }

  claim every request: Request {
    if was_dropped(request, first) { was_dropped(request, first + rest) }
  }
}
