// Tests the agenda's items.
import tasks
import server/scenarios { close, count_writes_containing, set_disk_fault, wait }
import ../cast { ann, bo, cy, di }
import ./helpers {
  dial_in, hear, hear_rest, minutes_for, ms_after, regulars, restart, send, settings_for, sign_in,
  skip_news, Stop, with_regulars,
}

with scenarios

// Ann has listed two items.
fn with_items(scene: fn()) {
  with_regulars(() => {
    expect send("ann", "ITEM 5s Dates\nITEM 10m Budget")
      == "OK 1\nLISTED 1 5000 Dates\nOK 2\nLISTED 2 600000 Budget"
    for name in regulars[1..] {
      expect hear(name) == "LISTED 1 5000 Dates\nLISTED 2 600000 Budget"
    }

    scene()
  })
}

// The lines of STATUS that are about items.
fn items_for(name: Str) -> List<Text> {
  send(name, "STATUS")
    .lines()
    .filter(line => line.starts_with("| item ") or line.starts_with("| upcoming "))
    .map(line => "{line.trim_prefix("| ")}")
}

// ## Listing

test "upcoming items are in STATUS and at the end of the minutes, until they're struck" {
  with_items(() => {
    expect items_for("bo") == ["upcoming 1 5000 Dates", "upcoming 2 600000 Budget"]
    expect minutes_for("bo").ends_with("| #0 Agenda\n| Not reached\n|   Dates\n|   Budget\nOK")
    _ = send("ann", "STRIKE 2\nSTRIKE 1")
    expect hear("bo") == "STRUCK 2 ann@acme\nSTRUCK 1 ann@acme"
    expect items_for("bo") == []
    expect minutes_for("bo").ends_with("| #0 Agenda\nOK")
  })
}

test "items outlast a crash, and a struck one's number isn't used again" {
  with_items(() => {
    _ = send("ann", "STRIKE 2")
    restart(:crash)
    dial_in(["ann"])
    expect send("ann", "item 90s Venue") == "OK 3\nLISTED 3 90000 Venue"
    expect items_for("ann") == ["upcoming 1 5000 Dates", "upcoming 3 90000 Venue"]
  })
}

test "a line of speech doesn't cost a write of the upcoming items" {
  with_items(() => {
    writes = count_writes_containing("Budget")
    _ = send("bo", "REPLY\nSAY hello\nDONE")
    expect writes > 0 and count_writes_containing("Budget") == writes
  })
}

test "an item's command is refused for its arguments, its text, its sender and then its item" {
  with_items(() => {
    for line in ["ITEM 5m Logo", "STRIKE 9", "BEGIN 9", "EXTEND 9 1m"] {
      expect send("bo", line) == "ERR not_chair"
    }

    for name in ["ann", "bo"] {
      for line in ["ITEM 5 Logo", "ITEM 0s Logo", "ITEM 1441m Logo", "ITEM"] {
        expect send(name, line) == "ERR bad_argument"
      }

      for line in ["STRIKE #1", "BEGIN", "BEGIN #1", "EXTEND 2", "EXTEND 2 1m more"] {
        expect send(name, line) == "ERR bad_argument"
      }

      for title in ["", "a\rb", "x".repeat(201)] {
        expect send(name, "ITEM 5m {title}") == "ERR bad_text"
      }
    }

    expect send("ann", "STRIKE 9\nEXTEND 2 1m") == "ERR no_such_item\nERR no_such_item"
    _ = send("ann", "BEGIN 2")
    expect send("ann", "BEGIN 2\nSTRIKE 2") == "ERR no_such_item\nERR no_such_item"
    expect send("ann", "STATUS").contains("| topic #1 Budget\n")
    expect send("ann", "EXTEND 1 1440m\nEXTEND 2 1440m") == "ERR no_such_item\nERR too_long"
    for number in 3..=51 {
      expect send("ann", "ITEM 5m Logo").starts_with("OK {number}\n")
    }

    expect send("ann", "ITEM 5m Logo") == "ERR too_many_items"
  })
}

// ## Opening and ending

test "BEGIN clears the stack, and the next item goes before the agenda's own queue" {
  with_items(() => {
    expect send("bo", "TOPIC Gripes").ends_with("FLOOR bo@bolt new_topic #1 180000")
    expect send("cy", "REPLY").ends_with("OK 2")
    expect send("di", "TOPIC #0 Logo").ends_with("OK 3")
    skip_news(regulars)
    expect send("ann", "BEGIN 2").starts_with("OK\n")
    expect hear("cy") == """
      ENDED bo@bolt closed
      CLOSED #1 ann@acme
      DROPPED 2 #1
      OPENED #2 #0 ann@acme Budget
      BEGUN 2 #2 600000
      """

    _ = send("ann", "CLOSE #2")
    expect hear("cy") == "CLOSED #2 ann@acme\nOPENED #3 #0 ann@acme Dates\nBEGUN 1 #3 5000"
    wait(4.5s)
    expect hear("cy") == ""
    wait(500ms)
    expect hear("cy") == """
      EXPIRED 1
      CLOSED #3 time
      OPENED #4 #0 di@dyn Logo
      FLOOR di@dyn new_topic #4 180000
      """
  })
}

test "a point of order, and a turn on the agenda itself, go on through a BEGIN" {
  with_items(() => {
    _ = send("bo", "REPLY")
    _ = send("di", "ORDER")
    skip_news(regulars)
    expect send("ann", "BEGIN 2") == "OK\nOPENED #1 #0 ann@acme Budget\nBEGUN 2 #1 600000"
    expect send("di", "DONE").contains("OK\nENDED di@dyn done\nRESUMED bo@bolt ")
  })
}

test "closing the last topic opens nothing if no item was under way" {
  with_items(() => {
    expect send("ann", "TOPIC Gripes\nCLOSE #1").ends_with("CLOSED #1 ann@acme")
  })
}

test "an item opens in the name of the chair who listed it, even once they're no longer a member" {
  with_regulars(() => {
    restart(:shutdown, settings_for([ann, bo, cy, di], chairs: [ann, di]))
    dial_in(regulars)
    _ = send("ann", "ITEM 10m Dates\nITEM 10m Budget")
    skip_news(regulars)
    expect send("di", "BEGIN 1") == "OK\nOPENED #1 #0 ann@acme Dates\nBEGUN 1 #1 600000"

    restart(:shutdown, settings_for([bo, cy, di], chairs: [di]))
    dial_in(["di"])
    expect send("di", "CLOSE #1")
      == "OK\nCLOSED #1 di@dyn\nOPENED #2 #0 ann@acme Budget\nBEGUN 2 #2 600000"
  })
}

// ## The clock

// Dates has just begun. Bo has the floor on #2 above it, and Cy and Di wait on one topic each.
fn stray_from_dates() {
  _ = send("ann", "BEGIN 1")
  expect send("bo", "TOPIC Zones").ends_with("FLOOR bo@bolt new_topic #2 180000")
  expect send("cy", "REPLY").ends_with("OK 2")
  expect send("di", "TOPIC #1 Leap seconds").ends_with("OK 3")
  for name in regulars { expect not hear(name).contains("Leap seconds") }
}

fn await_expiry() {
  wait(5s)
  for name in regulars { expect hear(name) == "EXPIRED 1" }
}

fn ms_left_for_dates(name: Str) -> Int {
  ms_after("item 1 #1 ", items_for(name)[0], until: " Dates")
}

const budget_opens = "OPENED #3 #0 ann@acme Budget\nBEGUN 2 #3 600000"

test "an expired item closes with its side topics, once its speaker has finished" {
  with_items(() => {
    stray_from_dates()
    await_expiry()
    expect items_for("cy") == ["item 1 #1 0 Dates", "upcoming 2 600000 Budget"]
    _ = send("bo", "SAY Nearly done\nDONE")

    first = "SAID bo@bolt Nearly done\nENDED bo@bolt done\nCLOSED #2 time"
    expect hear("ann") == "{first}\nCLOSED #1 time\n{budget_opens}"
    expect hear("cy") == "{first}\nDROPPED 2 #2\nCLOSED #1 time\n{budget_opens}"
    expect hear("di") == "{first}\nCLOSED #1 time\nDROPPED 3 #1\n{budget_opens}"
  })
}

test "an item's clock stands still for a point of order" {
  with_items(() => {
    _ = send("ann", "BEGIN 1")
    wait(1s)
    _ = send("di", "ORDER")
    ms_left = ms_left_for_dates("cy")
    expect 3_800 <= ms_left <= 4_000  // Each `send` takes up to 200 ms.
    wait(10s)
    expect ms_left_for_dates("cy") == ms_left

    _ = send("di", "DONE")
    wait(3.5s)
    expect hear("di") == ""
    wait(500ms)
    expect hear("di").starts_with("EXPIRED 1\n")
  })
}

test "a side topic that outlives the item's own stays on its clock" {
  with_items(() => {
    stray_from_dates()
    _ = send("ann", "CLOSE #1")
    expect hear("di") == "CLOSED #1 ann@acme\nDROPPED 3 #1"
    status = send("cy", "STATUS")
    expect status.contains("| speaking bo@bolt ") and status.contains("| waiting cy@core reply 2")
    expect ms_left_for_dates("bo") > 0

    await_expiry()
    close("bo")
    expect hear("cy")
      == "LEFT bo@bolt\nENDED bo@bolt left\nCLOSED #2 time\nDROPPED 2 #2\n{budget_opens}"
    expect sign_in("phone", "cy") == "OK cy@core\nJOINED cy@core\nDROPPED 2 #2"
  })
}

test "an item's clock stands still while nobody is present, and outlasts a crash" {
  with_items(() => {
    _ = send("ann", "BEGIN 1")
    wait(1s)
    for name in regulars { close(name) }
    wait(10s)
    restart(:crash)
    wait(10s)
    _ = sign_in("bo", "bo")
    expect 3_600 <= ms_left_for_dates("bo") <= 4_000  // Each `send` takes up to 200 ms.
    expect items_for("bo")[1..] == ["upcoming 2 600000 Budget"]

    wait(3s)
    expect hear("bo") == ""
    wait(1s)
    expect hear("bo")
      == "EXPIRED 1\nCLOSED #1 time\nOPENED #2 #0 ann@acme Budget\nBEGUN 2 #2 600000"
    dial_in(["ann"])
    expect send("ann", "ITEM 1m Logo").starts_with("OK 3\n")
  })
}

test "an expired item ends at a restart" {
  with_items(() => {
    stray_from_dates()
    await_expiry()
    restart(each(Stop.power_loss, :shutdown))
    wait(1h)
    dial_in(["cy"])
    expect items_for("cy") is [line] and line.starts_with("item 2 #3 599")
    expect minutes_for("cy").ends_with("""
      |       T bo@bolt was disconnected
      |       T the topic was closed for lack of time
      |     T the topic was closed for lack of time
      |   #3 Budget
      |     T item 2 began
      OK
      """)
  })
}

// ## Extending

test "an expired item's speaker can be interrupted, and an extension lets the queue go on" {
  with_items(() => {
    stray_from_dates()
    await_expiry()
    _ = send("di", "ORDER")
    [paused, "FLOOR di@dyn point_of_order #2 30000"] = hear("cy").lines() else panic("no pause")
    ms_left = ms_after("PAUSED bo@bolt ", paused)
    _ = send("di", "DONE")
    expect hear("cy") == "ENDED di@dyn done\nRESUMED bo@bolt {ms_left}"

    wait(3s)
    _ = send("ann", "EXTEND 1 2m")
    expect hear("cy") == "EXTENDED 1 120000 ann@acme"
    _ = send("bo", "DONE")
    expect hear("cy") == "ENDED bo@bolt done\nFLOOR cy@core reply #2 120000"
    wait(2m)
    expect hear("cy").starts_with("EXPIRED 1\nENDED cy@core time\nCLOSED #2 time\n")
  })
}

test "the minutes say when an item began, was extended and ran out, and what wasn't reached" {
  with_items(() => {
    expect send("ann", "ITEM 1m Logo").starts_with("OK 3\n")
    expect send("ann", "STRIKE 3") == "OK\nSTRUCK 3 ann@acme"
    expect send("ann", "ITEM 90s Venue").starts_with("OK 4\n")
    _ = send("ann", "BEGIN 1\nEXTEND 1 1s")
    wait(7s)
    expect minutes_for("bo").ends_with("""
      | #0 Agenda
      |   #1 Dates
      |     T item 1 began
      |     T ann@acme extended item 1
      |     T the topic was closed for lack of time
      |   #2 Budget
      |     T item 2 began
      | Not reached
      |   Venue
      OK
      """)
  })
}

// ## Races and faults

test "an extension that races with the last speaker's DONE saves the item or is refused" {
  with_items(() => {
    stray_from_dates()
    await_expiry()
    (so_far, _) = simulate(
      only: [],
      () => tasks.all(() => send("ann", "EXTEND 1 2m"), () => send("bo", "DONE")),
    )

    expect [
      "OK\nEXTENDED 1 120000 ann@acme\nENDED bo@bolt done\nFLOOR cy@core reply #2 120000",
      "ENDED bo@bolt done\nCLOSED #2 time\nCLOSED #1 time\n{budget_opens}\nERR no_such_item",
    ].has(hear_rest("ann", so_far))
  })
}

test "an item that runs out while nothing can be saved ends once the disk works" {
  with_items(() => {
    _ = send("ann", "BEGIN 1")
    set_disk_fault(each(:full, :error))
    wait(1m)
    expect hear("ann") == ""
    set_disk_fault(:ok)
    wait(10s)
    expect hear("ann")
      == "EXPIRED 1\nCLOSED #1 time\nOPENED #2 #0 ann@acme Budget\nBEGUN 2 #2 600000"
  })
}

test "a request that names no topic is refused if its item has run out, and isn't for the next" {
  with_items(() => {
    _ = send("ann", "BEGIN 1")
    set_disk_fault(:full)
    wait(5s)
    set_disk_fault(:ok)
    expect send("cy", "REPLY").ends_with("BEGUN 2 #2 600000\nERR no_such_topic")
  })
}

// This runs with each fault at each write.
test "whatever fails, each item that the room heard of has opened or is upcoming, and not both" {
  with_items(() => {
    simulate(() => {
      _ = send("ann", "ITEM 1m Logo\nBEGIN 1")
      wait(6s)
    })

    heard = hear("bo")
    restart(:power_loss)
    dial_in(["cy"])
    minutes = minutes_for("cy")
    expect minutes.count("Dates") == 1 and minutes.count("Budget") == 1
    if heard.contains("LISTED 3") { expect minutes.ends_with("|   Logo\nOK") }
    for number in 1..=2 {
      if heard.contains("BEGUN {number}") { expect minutes.contains("item {number} began") }
    }
  })
}
