// Tests through the real main that a member can't queue behind their own turn.
import server/scenarios
import ./scenes { hear, send, with_meeting }

with scenarios

// Returns the reply alone.
fn reply_to(name: Str, line: Str) -> Text {
  _ = hear(name)
  send(name, line).cut('\n').0
}

test "a speaker can ask for a question or a reply on their topic only once their turn has ended" {
  with_meeting(() => {
    expect send("bo", "QUESTION") == "OK 1\nFLOOR bo@bolt question #0 60000"
    expect reply_to("cy", "REPLY") == "OK 2"
    expect reply_to("bo", "QUESTION") == "ERR already_speaking"
    expect reply_to("bo", "REPLY") == "ERR already_speaking"
    expect reply_to("bo", "REPLY #9") == "ERR no_such_topic"
    expect send("bo", "DONE") == "OK\nENDED bo@bolt done\nFLOOR cy@core reply #0 120000"
    expect reply_to("bo", "QUESTION") == "OK 3"
  })
}

test "a paused turn counts, but not a point of order, and other requests are as they were" {
  with_meeting(() => {
    expect send("bo", "TOPIC Zones")
      == "OK 1\nOPENED #1 #0 bo@bolt Zones\nFLOOR bo@bolt new_topic #1 180000"
    expect reply_to("bo", "REPLY") == "ERR already_speaking"
    expect reply_to("bo", "REPLY #0") == "OK 2"
    expect reply_to("bo", "TOPIC Offsets") == "OK 3"
    expect send("di", "ORDER").contains("\nOK 4\nPAUSED bo@bolt ")
    expect reply_to("bo", "QUESTION #1") == "ERR already_speaking"
    expect reply_to("di", "REPLY") == "OK 5"
  })
}

test "a request that was made before the turn keeps its place" {
  with_meeting(() => {
    _ = send("cy", "REPLY")
    expect reply_to("bo", "REPLY") == "OK 2" and reply_to("bo", "QUESTION") == "OK 3"
    expect send("cy", "DONE").ends_with("FLOOR bo@bolt question #0 60000")
    expect reply_to("bo", "REPLY") == "ERR already_speaking"
    expect send("bo", "DONE").ends_with("FLOOR bo@bolt reply #0 120000")
  })
}

test "a speaker whose requests are at their limit is told first that they're speaking" {
  with_meeting(() => {
    _ = send("bo", "REPLY\n" + List.filled_by(20, i => "TOPIC {i}").join("\n"))
    expect reply_to("bo", "TOPIC One more") == "ERR too_many_requests"
    expect reply_to("bo", "QUESTION") == "ERR already_speaking"
  })
}
