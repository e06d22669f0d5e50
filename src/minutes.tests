const ann = Member { name: "ann", organization: "acme" }

test "pages of any size fit together, and leave out what happens between them" {
  at = Moment.epoch()
  var state = State.new()
  session = state.join(ann, at)
  for depth in 0..3 {
    state.act(session, :ask(:new_topic(depth, "level {depth}")), at)
    state.act(session, :say("in time"), at)
    if depth < 2 { state.act(session, :finish, at) }
  }

  page_size = each(1..=5)
  var pages = Minutes(state.end()), lines = List<Text>()
  while not pages.is_finished() {
    state.act(session, :say("meanwhile"), at)
    lines += pages.next_page(state.record, page_size)
  }

  expect lines == [
    "  #1 level 0",
    "    1970-01-01T00:00:00Z ann@acme raised the topic",
    "      ann@acme: in time",
    "    #2 level 1",
    "      1970-01-01T00:00:00Z ann@acme raised the topic",
    "        ann@acme: in time",
    "      #3 level 2",
    "        1970-01-01T00:00:00Z ann@acme raised the topic",
    "          ann@acme: in time",
  ]
}
