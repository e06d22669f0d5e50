// Tests the limit on turns.
import tasks
import server/scenarios { wait }
import ./helpers {
  dial_in, hear, hear_rest, minutes_for, ms_after, news_of, restart, send, sign_in, skip_news,
  with_regulars,
}

with scenarios

// ## Setting and lifting

test "a turn begins with the limit or its usual length, whichever is shorter" {
  with_regulars(() => {
    expect news_of("ann", "LIMIT 90s") == "LIMITED 90000 ann@acme"
    expect send("bo", "STATUS").contains("\n| limit 90000\n")
    expect news_of("bo", "TOPIC Zones")
      == "OPENED #1 #0 bo@bolt Zones\nFLOOR bo@bolt new_topic #1 90000"
    expect news_of("cy", "REPLY") == "" and news_of("di", "QUESTION") == ""
    expect news_of("bo", "DONE") == "ENDED bo@bolt done\nFLOOR di@dyn question #1 60000"
    expect news_of("di", "DONE") == "ENDED di@dyn done\nFLOOR cy@core reply #1 90000"
  })
}

test "the limit doesn't apply to points of order" {
  with_regulars(() => {
    expect news_of("di", "ORDER") == "FLOOR di@dyn point_of_order #0 30000"
    expect news_of("ann", "LIMIT 2s") == "LIMITED 2000 ann@acme"
    wait(3s)
    expect news_of("di", "SAY Still here") == "SAID di@dyn Still here"
    expect news_of("di", "DONE") == "ENDED di@dyn done"
    expect news_of("cy", "ORDER") == "FLOOR cy@core point_of_order #0 30000"
  })
}

test "the limit outlasts an item and a crash, and is minuted under the current topic" {
  with_regulars(() => {
    for line in ["ITEM 10m Dates", "ITEM 10m Budget", "BEGIN 1", "LIMIT 1m", "CLOSE #1"] {
      _ = news_of("ann", line)
    }

    restart(:crash)
    dial_in(["bo"])
    ["| present bo@bolt", "| limit 60000", item, ..] =
      send("bo", "STATUS").lines() else panic("no limit")
    expect item.starts_with("| item 2 #2 ") and item.ends_with(" Budget")
    expect send("bo", "REPLY") == "OK 1\nFLOOR bo@bolt reply #2 60000"

    dial_in(["ann"])
    expect send("ann", "LIMIT off") == "OK\nUNLIMITED ann@acme"
    expect minutes_for("ann").ends_with("""
      | #0 Agenda
      |   #1 Dates
      |     T item 1 began
      |     T ann@acme limited turns to 60s
      |     T ann@acme closed the topic
      |   #2 Budget
      |     T item 2 began
      |     T bo@bolt replied
      |     T ann@acme lifted the limit on turns
      OK
      """)
  })
}

test "LIMIT is refused for its argument, its sender and then for there being none to lift" {
  with_regulars(() => {
    expect send("bo", "LIMIT 1m\nLIMIT off") == "ERR not_chair\nERR not_chair"
    expect send("bo", "LIMIT soon") == "ERR bad_argument"
    for argument in ["", " 60", " 0s", " 1441m", " OFF", " 1m each", " 1m 2m", " off now"] {
      expect send("ann", "LIMIT{argument}") == "ERR bad_argument"
    }

    expect send("ann", "LIMIT off") == "ERR no_limit"
    for _ in 0..2 {
      expect news_of("ann", "LIMIT 1440m") == "LIMITED 86400000 ann@acme"
    }

    expect send("ann", "limit off\nLIMIT off") == "OK\nUNLIMITED ann@acme\nERR no_limit"
  })
}

// ## Turns that have begun

test "the speaker is cut down to the limit, and is charged for the time that they had" {
  with_regulars(() => {
    _ = send("bo", "TOPIC Zones")
    _ = send("cy", "REPLY")
    wait(2s)
    skip_news(["ann"])
    expect send("ann", "LIMIT 3s") == "OK\nLIMITED 3000 ann@acme\nSHORTENED bo@bolt 3000"
    _ = send("bo", "SAY In short, UTC")
    expect hear("di")
      .ends_with("LIMITED 3000 ann@acme\nSHORTENED bo@bolt 3000\nSAID bo@bolt In short, UTC")

    wait(2.3s)
    expect hear("di") == ""
    wait(500ms)
    expect hear("di") == "ENDED bo@bolt time\nFLOOR cy@core reply #1 3000"

    minutes = minutes_for("ann")
    expect minutes.contains("|   bolt, 0m05s on the floor: bo\n")
    expect minutes.ends_with("""
      |     T bo@bolt raised the topic
      |     T ann@acme limited turns to 3s
      |       bo@bolt: In short, UTC
      |     T bo@bolt ran out of time
      |     T cy@core replied
      OK
      """)
  })
}

test "raising or lifting the limit gives no time back" {
  with_regulars(() => {
    expect news_of("bo", "QUESTION") == "FLOOR bo@bolt question #0 60000"
    _ = news_of("cy", "REPLY")
    expect news_of("ann", "LIMIT 90s") == "LIMITED 90000 ann@acme"
    expect news_of("ann", "LIMIT 20s") == "LIMITED 20000 ann@acme\nSHORTENED bo@bolt 20000"
    if each(false, true) {
      expect news_of("ann", "LIMIT 1m") == "LIMITED 60000 ann@acme"
    }

    expect news_of("ann", "LIMIT off") == "UNLIMITED ann@acme"

    status = send("di", "STATUS")
    expect not status.contains("limit")
    expect ms_after("| speaking bo@bolt question #0 ", status) <= 20_000
    expect news_of("bo", "DONE") == "ENDED bo@bolt done\nFLOOR cy@core reply #0 120000"
  })
}

test "a speaker who redials is told of their shortened time, and not of the limit" {
  with_regulars(() => {
    _ = news_of("bo", "TOPIC Zones")
    _ = send("ann", "LIMIT 30s")
    wait(1s)
    heard = sign_in("phone", "bo")
    ms = ms_after("HOLDING new_topic #1 ", heard)
    expect heard == "OK bo@bolt\nJOINED bo@bolt\nHOLDING new_topic #1 {ms}"
    expect 28_800 <= ms <= 29_000  // Each `send` takes up to 200 ms.
  })
}

test "an interrupted speaker resumes with all their time, and can then be cut down" {
  with_regulars(() => {
    _ = news_of("bo", "TOPIC Zones")
    ms = ms_after("PAUSED bo@bolt ", news_of("di", "ORDER"))
    expect news_of("ann", "LIMIT 10s") == "LIMITED 10000 ann@acme"
    expect news_of("di", "DONE") == "ENDED di@dyn done\nRESUMED bo@bolt {ms}"
    expect news_of("ann", "LIMIT 10s") == "LIMITED 10000 ann@acme\nSHORTENED bo@bolt 10000"

    // Another interruption doesn't undo that.
    shortened = ms_after("PAUSED bo@bolt ", news_of("di", "ORDER"))
    expect shortened <= 10_000
    _ = news_of("ann", "LIMIT off")
    expect news_of("di", "DONE") == "ENDED di@dyn done\nRESUMED bo@bolt {shortened}"
  })
}

// ## Races and faults

test "a limit that races with the speaker's DONE holds for the next speaker either way" {
  with_regulars(() => {
    _ = news_of("bo", "REPLY")
    _ = news_of("cy", "REPLY")
    simulate(
      only: [],
      () => _ = tasks.all(() => send("ann", "LIMIT 20s"), () => send("bo", "DONE")),
    )

    (limited, done) = ("LIMITED 20000 ann@acme", "ENDED bo@bolt done\nFLOOR cy@core reply #0")
    expect [
      "{limited}\nSHORTENED bo@bolt 20000\n{done} 20000",
      "{done} 120000\n{limited}\nSHORTENED cy@core 20000",
    ].has(hear_rest("di", ""))
  })
}

// This runs with each fault at each write.
test "whatever fails, a limit holds if the room heard of it, and just if it's in the minutes" {
  with_regulars(() => {
    _ = news_of("bo", "REPLY")
    simulate(() => _ = send("ann", "LIMIT 20s"))
    was_heard = hear("di").contains("LIMITED")

    restart(:power_loss)
    dial_in(["cy"])
    is_limited = minutes_for("cy").contains("limited turns to 20s")
    expect send("cy", "REPLY").ends_with(if is_limited { " #0 20000" } else { " #0 120000" })
    if was_heard { expect is_limited }
  })
}
