// Tests opening and closing topics.
import tasks
import server/scenarios { close, set_disk_fault, wait }
import ./helpers { dial_in, hear, hear_rest, send, with_empty_room, with_regulars }

with scenarios

test "a topic's title stays private until its proposer has the floor" {
  with_empty_room(() => {
    dial_in(["ann", "bo", "cy"])
    _ = send("ann", "TOPIC Dates")
    _ = send("bo", "TOPIC Leap seconds")
    expect hear("cy") == "OPENED #1 #0 ann@acme Dates\nFLOOR ann@acme new_topic #1 180000"
    _ = send("ann", "DONE")
    expect hear("cy") == """
      ENDED ann@acme done
      OPENED #2 #1 bo@bolt Leap seconds
      FLOOR bo@bolt new_topic #2 180000
      """

    expect send("cy", "REPLY #1") == "OK 3"
    expect send("cy", "TOPIC #0 Money") == "OK 4"
    expect send("cy", "QUESTION #3") == "ERR no_such_topic"
    expect send("cy", "REPLY 1") == "ERR bad_argument"
    expect send("cy", "TOPIC #0") == "ERR bad_text"
  })
}

test "closing a topic tells those waiting on it, and goes back to the queue below" {
  with_empty_room(() => {
    dial_in(["ann", "al", "bo", "cy"])
    _ = send("cy", "TOPIC Dates\nDONE\nTOPIC Leap seconds")
    _ = send("bo", "REPLY #1")
    _ = send("al", "QUESTION")
    expect send("bo", "CLOSE #2") == "ERR not_chair"
    _ = send("ann", "CLOSE #2")

    closed = "ENDED cy@core closed\nCLOSED #2 ann@acme"
    expect hear("al") == "{closed}\nDROPPED 4 #2\nFLOOR bo@bolt reply #1 120000"
    expect hear("bo") == "{closed}\nFLOOR bo@bolt reply #1 120000"
    expect send("ann", "CUT bo@bolt") == "OK\nENDED bo@bolt cut"
    expect send("ann", "CLOSE") == "ERR bad_argument"
  })
}

test "a request that races with the closing of its topic is refused or dropped, and never lost" {
  with_empty_room(() => {
    dial_in(["ann", "bo", "cy"])
    _ = send("cy", "TOPIC Dates")
    (so_far, _) = simulate(
      only: [],
      () => tasks.all(() => send("bo", "REPLY #1"), () => send("ann", "CLOSE #1")),
    )

    reply = hear_rest("bo", so_far)
    expect reply.ends_with(
      if reply.contains("OK 2") { "DROPPED 2 #1" } else { "ERR no_such_topic" }
    )
  })
}

test "a request that names no topic isn't about one that the room hasn't heard of yet" {
  with_empty_room(() => {
    dial_in(["ann", "bo", "cy"])
    _ = send("ann", "QUESTION")
    _ = send("bo", "TOPIC Dates")
    set_disk_fault(:full)
    wait(60s)
    set_disk_fault(:ok)
    expect send("cy", "REPLY").ends_with("FLOOR bo@bolt new_topic #1 180000\nOK 3")
    expect send("cy", "STATUS").ends_with("| topic #0 Agenda\n| waiting cy@core reply 3\nOK")
  })
}

test "closed topics count toward the depth of those above them" {
  with_regulars(() => {
    for _ in 0..32 { _ = send("bo", "TOPIC Zones\nDONE") }
    for id in 1..=31 { _ = send("ann", "CLOSE #{id}") }
    expect send("bo", "STATUS").lines().filter(line => line.starts_with("| topic "))
      == ["| topic #32 Zones", "| topic #0 Agenda"]
    expect send("bo", "TOPIC Dates\nTOPIC #0 Dates") == "ERR too_deep\nOK 33"
    expect send("ann", "CLOSE #32")
      == "OK\nCLOSED #32 ann@acme\nOPENED #33 #0 bo@bolt Dates\nFLOOR bo@bolt new_topic #33 180000"
  })
}

test "a latecomer can ask where the meeting has got to" {
  with_empty_room(() => {
    dial_in(["ann"])
    _ = send("ann", "TOPIC Dates\nDONE")
    close("ann")
    dial_in(["bo"])
    expect send("bo", "STATUS") == "| present bo@bolt\n| topic #1 Dates\n| topic #0 Agenda\nOK"
  })
}
