// Tests that the meeting stands still once the server is told to stop.
import tasks
import server/scenarios { checkpoint, close, send_sigterm, set_disk_fault, wait, write_bytes }
import ./helpers {
  dial_in, hear, minutes_for, ms_after, send, start_again, token_of, with_empty_room, with_regulars,
}

with scenarios

// Bo has the floor, and Cy is next with a title that nobody else knows.
fn wait_with_secret() {
  expect send("bo", "REPLY").contains("OK 1\nFLOOR bo@bolt reply ")
  expect send("cy", "TOPIC Secret").ends_with("OK 2")
}

// The server waits some seconds for the end of Di's line before it exits.
fn hold_up_the_stop() { _ = write_bytes("di", "STA", 100ms) }

// Ann asks as she signs in, since an item's clock runs from then.
fn status_once_started_again() -> Text {
  start_again()
  send("ann", "HELLO {token_of("ann")}\nSTATUS").trim_prefix("OK ann@acme\nJOINED ann@acme\n")
}

const nothing_is_open = "| present ann@acme\n| topic #0 Agenda\nOK"

test "a shutdown says goodbye, and doesn't wait for the members" {
  with_empty_room(() => {
    dial_in(["ann"])
    since = checkpoint()
    send_sigterm()
    expect since.exit_codes() == [0]
    expect checkpoint().at - since.at < 1000
    expect hear("ann") == "BYE shutdown"
  })
}

test "a turn that a shutdown cut short is minuted as ending then, and its time is counted" {
  with_empty_room(() => {
    dial_in(["ann"])
    _ = send("ann", "REPLY")
    wait(100s)
    send_sigterm()
    wait(48h, jumps: 1)
    start_again()
    dial_in(["cy"])
    minutes = send("cy", "MINUTES")
    expect minutes.ends_with("|   2027-03-01T09:01:40Z ann@acme was disconnected\nOK")
    expect minutes.contains("acme, 1m40s on the floor")
  })
}

test "the rest of a paste isn't carried out, and all that got OK is kept" {
  with_regulars(() => {
    wait_with_secret()
    since = checkpoint()
    (start_of_paste, _) = tasks.all(
      () => send("bo", "SAY xxx\n".repeat(230) + "DONE"),
      () => {
        wait(200ms)
        send_sigterm()
      },
    )

    expect since.exit_codes() == [0]
    replies = "{start_of_paste}\n{hear("bo")}".lines().count(line => line == "OK")
    expect status_once_started_again() == nothing_is_open
    minutes = minutes_for("ann")
    expect 0 < replies < 230 and minutes.count("bo@bolt: xxx") == replies
    expect minutes.ends_with("|   T bo@bolt was disconnected\nOK")
      and not minutes.contains("Secret")
  })
}

test "no clock runs while an unfinished line holds up the stop" {
  with_regulars(() => {
    _ = send("ann", "ITEM 2s Dates\nITEM 1s Budget\nBEGIN 1")
    wait_with_secret()
    _ = send("ann", "LIMIT 1s")
    hold_up_the_stop()
    send_sigterm()

    status = status_once_started_again().lines().map(line => "{line}")
    ms = ms_after("| item 1 #1 ", status[2], until: " Dates")
    expect 1_400 <= ms <= 1_500  // Five lines have been sent since, and each takes over 100 ms.
    expect status[3] == "| upcoming 2 1000 Budget"

    minutes = minutes_for("ann")
    expect minutes.contains("T bo@bolt was disconnected") and not minutes.contains("ran out")
    expect minutes.contains("bolt, 0m00s") and minutes.contains("core, 0m00s")
    expect not minutes.contains("Secret")
  })
}

test "a turn that had run out, though that couldn't be saved, ends with nobody being called" {
  with_regulars(() => {
    wait_with_secret()
    set_disk_fault(:full)
    wait(120.5s)
    set_disk_fault(:ok)
    send_sigterm()
    expect status_once_started_again() == nothing_is_open

    minutes = minutes_for("ann")
    expect minutes.ends_with("|   T bo@bolt replied\n|   T bo@bolt ran out of time\nOK")
    expect minutes.contains("bolt, 2m00s")
  })
}

test "a hang-up that couldn't be saved before the stop doesn't pass the floor on after it" {
  with_regulars(() => {
    wait_with_secret()
    set_disk_fault(:full)
    close("bo")
    hold_up_the_stop()
    set_disk_fault(:ok)
    send_sigterm()
    expect status_once_started_again() == nothing_is_open
    expect minutes_for("ann").ends_with("|   T bo@bolt replied\n|   T bo@bolt was disconnected\nOK")
  })
}

test "a line that's finished after the stop gets a goodbye, and no OK" {
  with_regulars(() => {
    (connection, line) = each(
      ("di", "ORDER"),
      ("di", "STATUS"),
      ("di", "MINUTES"),
      ("phone", "HELLO {token_of("di")}"),
    )
    _ = write_bytes(connection, line, 100ms)
    (_, reply) = tasks.all(
      () => send_sigterm(),
      () => {
        wait(1s)
        send(connection, "")
      },
    )

    expect reply == "BYE shutdown"
    expect status_once_started_again() == nothing_is_open
    expect minutes_for("ann").ends_with("| #0 Agenda\nOK")
  })
}

test "a command that's being saved as the server is told to stop gets its OK, and is kept" {
  with_regulars(() => {
    wait_with_secret()
    set_disk_fault(:slow(500ms))
    expect send("bo", "SAY Goodbye") == ""
    send_sigterm()
    expect hear("bo") == "OK\nSAID bo@bolt Goodbye\nBYE shutdown"

    set_disk_fault(:ok)
    expect status_once_started_again() == nothing_is_open
    expect minutes_for("ann").ends_with("bo@bolt: Goodbye\n|   T bo@bolt was disconnected\nOK")
  })
}
