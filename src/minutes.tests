import ./cast { ann, bo }
import ./floor { Action, Setup }
import ./outline { speeches_minuted }
import ./protocol

test "pages of any size fit together, and leave out what happens between them" {
  at = Moment.epoch()
  var state = State.new()
  session = state.join(ann, at)
  for depth in 0..3 {
    state.act(session, :ask(:new_topic(depth, "level {depth}")), at)
    state.act(session, :say("in time"), at)
    if depth < 2 { state.act(session, :finish, at) }
  }

  page_size = each(1..=5)
  var pages = Minutes(state.end()), lines = List<Text>()
  while not pages.is_finished() {
    state.act(session, :say("meanwhile"), at)
    lines += pages.next_page(state.record, page_size)
  }

  expect lines == [
    "  #1 level 0",
    "    1970-01-01T00:00:00Z ann@acme raised the topic",
    "      ann@acme: in time",
    "    #2 level 1",
    "      1970-01-01T00:00:00Z ann@acme raised the topic",
    "        ann@acme: in time",
    "      #3 level 2",
    "        1970-01-01T00:00:00Z ann@acme raised the topic",
    "          ann@acme: in time",
  ]
}

// Bo asks for most turns. Whoever then has the floor speaks after every move.
type Move = ask(Kind) | object | finish | begin | close_top | close_bottom | limit | wait
type PageSize = Int where 1 <= it <= 5

fn actions_for(move: Move, state: State) -> List<(Member, Action)> {
  floor = state.floor()
  topic = floor.current_topic()
  match move {
    :ask(:point_of_order) => [(bo, :ask(:point_of_order))]
    :ask(:question) => [(bo, :ask(:question(topic)))]
    :ask(:reply) => [(bo, :ask(:reply(topic)))]
    :ask(:new_topic) => [(bo, :ask(:new_topic(topic, "Zones")))]
    :object => [(ann, :ask(:point_of_order))]
    :finish => [(floor.holder?.member else bo, :finish)]
    :begin => [(ann, :list(30_000, "Budget")), (ann, :begin(floor.last_item + 1))]
    :close_top => [(ann, :close(topic))]
    :close_bottom => [(ann, :close(floor.stack.first()?.id else agenda))]
    :limit => [(ann, :limit(40_000))]
    :wait => []
  }
}

test "read as an outline, the minutes put every line of speech under the topic of its turn" (
  moves: List<Move>,
  page_size: PageSize,
) {
  at = Moment.epoch()
  var state = State.new(), spoken = List<Text>(), now_ms = 0
  state.reconvene(Setup { chairs: [ann] }, at)
  sessions = Map.of([ann, bo], member => (member, state.join(member, at)))
  for i, move in moves {
    if move is :wait { now_ms += 30_000 }
    state.advance_clock(now_ms, at)
    for (member, action) in actions_for(move, state) {
      state.act(sessions[member], action, at) catch _ {}  // A refusal changes nothing.
    }

    turn = state.floor().holder else continue
    state.act(sessions[turn.member], :say("{i}"), at)
    spoken.push("#{turn.topic} {turn.member}: {i}")
  }

  var pages = Minutes(state.end()), lines = heading(state, now_ms)
  while not pages.is_finished() { lines += pages.next_page(state.record, page_size) }
  expect speeches_minuted(protocol.listing(lines)).sorted() == spoken.sorted()
}
