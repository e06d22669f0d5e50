// Tests how turns are timed, and how that time is counted.
import server/scenarios { move_clock, set_disk_fault, wait, write_bytes_until }
import ./helpers { dial_in, hear, minutes_for, ms_after, restart, send, skip_news, with_empty_room }

with scenarios

test "a turn ends when its time is up, whatever happens to the date" {
  with_empty_room(() => {
    dial_in(["ann", "bo"])
    _ = send("ann", "QUESTION")
    _ = send("bo", "REPLY")
    move_clock(each(0s, 1h, -1h))
    wait(59s)
    expect hear("ann") == ""
    wait(1s)
    expect hear("ann") == "ENDED ann@acme time\nFLOOR bo@bolt reply #0 120000"
    expect send("ann", "SAY one more thing") == "ERR not_your_floor"
  })
}

test "an organization's time on the floor outlasts a restart" {
  with_empty_room(() => {
    dial_in(["ann"])
    _ = send("ann", "REPLY")
    _ = send("ann", "DONE")
    restart(:crash)
    dial_in(["al", "bo", "cy"])
    for name in ["cy", "al", "bo"] { _ = send(name, "REPLY") }
    expect send("cy", "DONE").ends_with("FLOOR bo@bolt reply #0 120000")
  })
}

test "STATUS and the minutes count the time of a speaker who has sent nothing for a while" {
  with_empty_room(() => {
    dial_in(["ann", "al", "bo", "cy"])
    _ = send("bo", "REPLY")
    wait(10s)
    _ = send("bo", "DONE")
    for name in ["ann", "al", "bo"] { _ = send(name, "REPLY") }
    wait(100s)
    expect send("cy", "STATUS")
      .ends_with("| waiting bo@bolt reply 4\n| waiting al@acme reply 3\nOK")
    expect send("cy", "MINUTES").contains("acme, 1m40s on the floor")
    expect send("ann", "DONE").ends_with("FLOOR bo@bolt reply #0 120000")
  })
}

test "the clock stops for an interrupted speaker, and runs out after they resume" {
  with_empty_room(() => {
    dial_in(["ann", "bo", "cy"])
    _ = send("ann", "REPLY")
    wait(100s)
    _ = send("bo", "ORDER")
    [_, paused, "FLOOR bo@bolt point_of_order #0 30000"] = hear("cy").lines() else panic("no pause")
    ms_left = ms_after("PAUSED ann@acme ", paused)
    expect 19_800 <= ms_left <= 20_000  // Each `send` takes up to 200 ms.

    wait(30s)
    expect hear("cy") == "ENDED bo@bolt time\nRESUMED ann@acme {ms_left}"
    wait(19s)
    expect hear("cy") == ""
    wait(1s)
    expect hear("cy") == "ENDED ann@acme time"
  })
}

// Ann's minute is up, but `fault` keeps its end from being recorded. Bo is next.
fn overrun_turn(fault: scenarios.DiskFault) {
  dial_in(["ann", "bo", "cy"])
  _ = send("ann", "QUESTION")
  _ = send("bo", "REPLY")
  skip_news(["ann", "cy"])
  set_disk_fault(fault)
  wait(60s)

  // The disk has recovered, but the timekeeper hasn't got through to it yet.
  set_disk_fault(:ok)
  expect send("cy", "STATUS").contains("| speaking ann@acme question #0 0\n")
}

test "words that come after the time is up aren't heard, even if its end isn't recorded yet" {
  with_empty_room(() => {
    overrun_turn(each(:full, :slow(2s)))
    reply = write_bytes_until("ann", "SAY too late\n", 10s, it => it.bytes().contains("ERR"))
    handover = "ENDED ann@acme time\nFLOOR bo@bolt reply #0 120000"
    expect reply.bytes() == "{handover}\nERR not_your_floor\n"
    expect hear("cy") == handover

    minutes = minutes_for("cy")
    expect minutes.contains("acme, 1m00s on the floor") and not minutes.contains("too late")
  })
}

test "a point of order doesn't revive a turn whose time is up" {
  with_empty_room(() => {
    overrun_turn(:full)
    expect send("cy", "ORDER") == """
      ENDED ann@acme time
      FLOOR bo@bolt reply #0 120000
      OK 3
      PAUSED bo@bolt 120000
      FLOOR cy@core point_of_order #0 30000
      """
  })
}

test "words that come in time are heard, even if the time is up before they're saved" {
  with_empty_room(() => {
    dial_in(["ann", "bo"])
    _ = send("ann", "QUESTION")
    wait(59s)
    set_disk_fault(:slow(2s))
    expect send("ann", "SAY just in time") == ""
    wait(10s)
    expect hear("bo") == """
      FLOOR ann@acme question #0 60000
      SAID ann@acme just in time
      ENDED ann@acme time
      """
  })
}
