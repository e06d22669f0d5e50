// Tests who is heard, and what a member may ask for during a turn of their own.
import tasks
import server/scenarios { close }
import ../cast { al, ann, bo }
import ./helpers {
  dial_in, hear, hear_rest, ms_after, news_of, reply_to, restart, send, token_of, with_empty_room,
  with_regulars,
}

with scenarios

test "only the floor holder's words reach the room" {
  with_empty_room(() => {
    dial_in(["ann", "bo", "cy"])
    expect send("ann", "REPLY") == "OK 1\nFLOOR ann@acme reply #0 120000"
    expect send("bo", "QUESTION") == "FLOOR ann@acme reply #0 120000\nOK 2"
    expect send("bo", "SAY me first") == "ERR not_your_floor"
    _ = send("ann", "SAY I agree\nDONE\nSAY and another thing")
    expect hear("cy") == """
      FLOOR ann@acme reply #0 120000
      SAID ann@acme I agree
      ENDED ann@acme done
      FLOOR bo@bolt question #0 60000
      """
  })
}

test "when several members ask and speak at once, the room hears just one" {
  with_empty_room(() => {
    members = [ann, al, bo]
    names = members.map(member => member.name)
    dial_in(["ann", "al", "bo", "cy"])
    so_far = simulate(only: [], () => tasks.map(names, name => send(name, "REPLY\nSAY I'm {name}")))
    replies = List.filled_by(names.size, i => hear_rest(names[i], so_far[i]))

    winner = replies.find_where(reply => reply.starts_with("OK 1")) else panic("nobody was first")
    expect hear("cy")
      == "FLOOR {members[winner]} reply #0 120000\nSAID {members[winner]} I'm {names[winner]}"
    expect replies.count(reply => reply.contains("ERR not_your_floor")) == 2
  })
}

test "a speaker who hangs up passes the floor on, and one who dials in again keeps it" {
  with_empty_room(() => {
    dial_in(["ann", "bo"])
    _ = send("ann", "REPLY")
    _ = send("bo", "REPLY")
    _ = send("phone", "HELLO {token_of("ann")}\nSAY still here")
    close("ann")
    close("phone")
    expect hear("bo") == """
      JOINED ann@acme
      SAID ann@acme still here
      LEFT ann@acme
      ENDED ann@acme left
      FLOOR bo@bolt reply #0 120000
      """
  })
}

test "a mistyped line is refused, and doesn't cost the speaker the floor" {
  with_empty_room(() => {
    dial_in(["ann"])
    _ = send("ann", "reply")
    expect send("ann", "SHOUT hello") == "ERR unknown_command"
    expect send("ann", "DONE now") == "ERR bad_argument"
    expect send("ann", "WITHDRAW 99999999999999999999") == "ERR bad_argument"
    expect send("ann", "SAY a\rSAID bo@bolt b") == "ERR bad_text"
    expect send("ann", "SAY {"a".repeat(5_000)}") == "ERR bad_text"
    expect send("ann", "say hello") == "OK\nSAID ann@acme hello"
  })
}

test "after a restart, nobody who has gone holds the floor or waits for it" {
  with_empty_room(() => {
    dial_in(["ann", "bo"])
    for name in ["ann", "bo"] { _ = send(name, "REPLY") }
    restart(:crash)
    dial_in(["cy"])
    expect send("cy", "REPLY") == "OK 3\nFLOOR cy@core reply #0 120000"
  })
}

// ## Asking during one's own turn

test "a speaker can ask for a question or a reply on their topic only once their turn has ended" {
  with_regulars(() => {
    expect send("bo", "QUESTION") == "OK 1\nFLOOR bo@bolt question #0 60000"
    expect reply_to("cy", "REPLY") == "OK 2"
    expect reply_to("bo", "QUESTION") == "ERR already_speaking"
    expect reply_to("bo", "REPLY") == "ERR already_speaking"
    expect reply_to("bo", "REPLY #9") == "ERR no_such_topic"
    expect send("bo", "DONE") == "OK\nENDED bo@bolt done\nFLOOR cy@core reply #0 120000"
    expect reply_to("bo", "QUESTION") == "OK 3"
  })
}

test "a paused turn counts, but not a point of order, and other requests are as they were" {
  with_regulars(() => {
    expect send("bo", "TOPIC Zones")
      == "OK 1\nOPENED #1 #0 bo@bolt Zones\nFLOOR bo@bolt new_topic #1 180000"
    expect reply_to("bo", "REPLY") == "ERR already_speaking"
    expect reply_to("bo", "REPLY #0") == "OK 2"
    expect reply_to("bo", "TOPIC Offsets") == "OK 3"
    expect send("di", "ORDER").contains("\nOK 4\nPAUSED bo@bolt ")
    expect reply_to("bo", "QUESTION #1") == "ERR already_speaking"
    expect reply_to("di", "REPLY") == "OK 5"
  })
}

test "a request that was made before the turn keeps its place" {
  with_regulars(() => {
    _ = send("cy", "REPLY")
    expect reply_to("bo", "REPLY") == "OK 2" and reply_to("bo", "QUESTION") == "OK 3"
    expect send("cy", "DONE").ends_with("FLOOR bo@bolt question #0 60000")
    expect reply_to("bo", "REPLY") == "ERR already_speaking"
    expect send("bo", "DONE").ends_with("FLOOR bo@bolt reply #0 120000")
  })
}

test "a speaker whose requests are at their limit is told first that they're speaking" {
  with_regulars(() => {
    _ = send("bo", "REPLY\n" + List.filled_by(20, i => "TOPIC {i}").join("\n"))
    expect reply_to("bo", "TOPIC One more") == "ERR too_many_requests"
    expect reply_to("bo", "QUESTION") == "ERR already_speaking"
  })
}

// ## A member with two turns

// Bo's turn on #1 is paused, and he has the floor for a point of order of his own. Returns the time
// that the paused turn has left.
fn give_bo_two_turns() -> Int {
  _ = news_of("bo", "TOPIC Zones")
  ms = ms_after("PAUSED bo@bolt ", news_of("cy", "ORDER"))
  expect reply_to("bo", "ORDER") == "OK 3"
  expect news_of("cy", "DONE") == "ENDED cy@core done\nFLOOR bo@bolt point_of_order #1 30000"
  ms
}

test "CUT ends the point of order of a member with two turns, and the other resumes" {
  with_regulars(() => {
    ms = give_bo_two_turns()
    expect send("ann", "CUT bo@bolt") == "OK\nENDED bo@bolt cut\nRESUMED bo@bolt {ms}"
  })
}

test "CLOSE ends the paused turn of a member with two, and their point of order goes on" {
  with_regulars(() => {
    _ = give_bo_two_turns()
    expect send("ann", "CLOSE #1") == "OK\nENDED bo@bolt closed\nCLOSED #1 ann@acme"
    expect reply_to("bo", "SAY Still here") == "OK"
  })
}

test "a member with two turns who hangs up loses both" {
  with_regulars(() => {
    _ = give_bo_two_turns()
    close("bo")
    expect hear("di") == "LEFT bo@bolt\nENDED bo@bolt left\nENDED bo@bolt left"
  })
}
