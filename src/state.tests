import ./cast { ann }

test "the record can grow, but an entry can't be changed" {
  var before = State.new()
  session = before.join(ann, Moment.epoch())

  var after = copy before, tx = saved_state.fake_tx("", Moment.epoch())
  after.leave(session, Moment.epoch())
  saved_state.run_rules(before, after, edit tx)
  expect tx.broken_rule is none

  _ = after.record.update(0, entry => { entry.event = :left(ann) })
  saved_state.run_rules(before, after, edit tx)
  expect tx.broken_rule is not none
}

test "a session that was replaced can't speak for its member, or hang up for them" {
  at = Moment.epoch()
  var state = State.new()
  first = state.join(ann, at)
  state.act(first, :ask(:point_of_order), at)
  second = state.join(ann, at)
  expect state.act(first, :say("hello"), at) fails :replaced

  state.leave(first, at)
  state.act(second, :say("hello"), at)
}

test "a turn's last millisecond is the speaker's, and the next one isn't" {
  at = Moment.epoch()
  var state = State.new()
  session = state.join(ann, at)
  state.advance_clock(500, at)
  state.act(session, :ask(:point_of_order), at)
  expect state.deadline_ms() == 30_500

  state.advance_clock(30_499, at)
  state.act(session, :say("in time"), at)
  state.advance_clock(30_500, at)
  expect state.act(session, :say("too late"), at) fails :not_your_floor
}
