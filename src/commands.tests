import ./cast { al, ann, bo }
import ./floor { Setup }

test "the status has each queue in order, and the time left, but no title that's waiting" {
  at = Moment.epoch()
  var state = State.new()
  sessions = [ann, al, bo].map(member => state.join(member, at))
  for (who, action) in [
    (0, Action.ask(:new_topic(agenda, "Dates"))),
    (0, :ask(:new_topic(agenda, "Money"))),
    (1, :ask(:reply(1))),
    (2, :ask(:reply(1))),
  ] {
    state.act(sessions[who], action, at)
  }

  state.advance_clock(5_000, at)
  state.act(sessions[2], :ask(:point_of_order), at)
  state.act(sessions[1], :ask(:point_of_order), at)
  expect status(state, 6_000) == [
    "present al@acme",
    "present ann@acme",
    "present bo@bolt",
    "speaking bo@bolt point_of_order #1 29000",
    "paused ann@acme new_topic #1 175000",
    "waiting al@acme point_of_order 6",
    "topic #1 Dates",
    "waiting bo@bolt reply 4",
    "waiting al@acme reply 3",
    "topic #0 Agenda",
    "waiting ann@acme new_topic 2",
  ]
}
