const ann = Member { name: "ann", organization: "acme" }

test "the record can grow, but an entry can't be changed" {
  var before = State.new()
  session = before.join(ann, Moment.epoch())

  var after = copy before, tx = saved_state.fake_tx("", Moment.epoch())
  after.leave(session, Moment.epoch())
  saved_state.run_rules(before, after, edit tx)
  expect tx.broken_rule is none

  _ = after.record.update(0, entry => { entry.event = :left(ann) })
  saved_state.run_rules(before, after, edit tx)
  expect tx.broken_rule is not none
}
