// Tests how the meeting goes on when changes can't be saved.
import tasks
import server/scenarios { close, set_disk_fault, wait }
import ./helpers {
  dial_in, hear, members_listed, minutes_for, send, sign_in, skip_news, token_of, with_empty_room,
}

with scenarios

test "words that can't be saved aren't heard, and the meeting goes on once they can be" {
  with_empty_room(() => {
    dial_in(["ann", "bo"])
    _ = send("ann", "QUESTION")
    _ = send("bo", "REPLY")
    skip_news(["ann"])
    set_disk_fault(:full)
    expect send("ann", "SAY lost") == "ERR not_saved"
    wait(70s)
    expect hear("bo") == ""

    set_disk_fault(:ok)
    wait(5s)
    expect hear("bo") == "ENDED ann@acme time\nFLOOR bo@bolt reply #0 120000"
  })
}

// The queues are only in memory, so the store can't get them back from the disk.
test "a change that can't be saved leaves the queues as they were" {
  with_empty_room(() => {
    dial_in(["ann", "al", "bo", "cy"])
    _ = send("cy", "TOPIC Dates")
    _ = send("al", "REPLY")
    _ = send("bo", "TOPIC Merger")
    set_disk_fault(each(:full, :error))
    _ = send("ann", each("QUESTION", "CLOSE #1"))
    wait(5s)
    set_disk_fault(:ok)
    wait(5s)
    expect send("cy", "STATUS")
      .contains("Dates\n| waiting al@acme reply 2\n| waiting bo@bolt new_topic 3\n| topic #0")
  })
}

test "a member who hangs up while the disk is failing loses their turn and requests once it works" {
  with_empty_room(() => {
    dial_in(["ann", "bo"])
    _ = send("ann", "REPLY\nTOPIC Merger")
    _ = send("bo", "REPLY")
    set_disk_fault(each(:full, :error))
    close("ann")
    wait(5s)
    expect hear("bo") == ""

    set_disk_fault(:ok)
    wait(5s)
    expect hear("bo") == "LEFT ann@acme\nENDED ann@acme left\nFLOOR bo@bolt reply #0 120000"
    expect send("bo", "DONE") == "OK\nENDED bo@bolt done"
  })
}

// This runs with each fault at each write.
test "whatever fails as members come and go, the meeting doesn't wait for anyone who has gone" {
  with_empty_room(() => {
    dial_in(["ann", "bo"])
    _ = send("ann", "REPLY\nTOPIC Merger")
    _ = send("bo", "ORDER\nQUESTION")
    simulate(() => {
      _ = tasks.all(
        () => sign_in("phone", "ann"),
        () => send("al", "HELLO {token_of("al")}\nREPLY"),
        () => close("bo"),
      )

      for connection in ["ann", "phone", "al"] { close(connection) }
      wait(1s)
    })

    wait(10s)
    dial_in(["cy"])
    expect members_listed(send("cy", "STATUS")) == Set.of(["cy@core"])
  })
}

test "a member who is on the line can fetch the minutes while the disk is full" {
  with_empty_room(() => {
    dial_in(["ann"])
    _ = send("ann", "TOPIC Dates\nSAY Use ISO 8601.")
    set_disk_fault(:full)
    expect send("ann", "SAY lost") == "ERR not_saved"
    expect minutes_for("ann").ends_with("ann@acme: Use ISO 8601.\nOK")

    // Joining has to be recorded, and this disk takes no write at all, even from the store's
    // reserve.
    expect sign_in("bo", "bo") == "BYE down"
  })
}
