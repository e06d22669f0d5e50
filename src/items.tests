// Tests the agenda's items through the real main, on a simulated network, disk and clock.
import server/scenarios { close, count_writes_containing, kill, start }
import ./main
import ./scenes { dial_in, hear, minutes_for, send, settings_for }

with scenarios

const names = ["ann", "bo", "cy", "di"]

fn skip_news() {
  for name in names { _ = hear(name) }
}

// Ann is the chair, and has listed two items.
fn with_items(scene: fn()) {
  settings = settings_for(["ann@acme", "bo@bolt", "cy@core", "di@dyn"], "ann@acme")
  scenarios.run(main.main, settings: settings, () => {
    dial_in(names)
    expect send("ann", "ITEM 5s Dates\nITEM 10m Budget")
      == "OK 1\nLISTED 1 5000 Dates\nOK 2\nLISTED 2 600000 Budget"
    for name in names[1..] {
      expect hear(name) == "LISTED 1 5000 Dates\nLISTED 2 600000 Budget"
    }

    scene()
  })
}

// The lines of STATUS that are about items.
fn items_for(name: Str) -> List<Text> {
  send(name, "STATUS")
    .lines()
    .filter(line => line.starts_with("| item ") or line.starts_with("| upcoming "))
    .map(line => "{line.trim_prefix("| ")}")
}

// ## Listing

test "upcoming items are in STATUS and at the end of the minutes, until they're struck" {
  with_items(() => {
    expect items_for("bo") == ["upcoming 1 5000 Dates", "upcoming 2 600000 Budget"]
    expect minutes_for("bo").ends_with("| #0 Agenda\n| Not reached\n|   Dates\n|   Budget\nOK")
    _ = send("ann", "STRIKE 2\nSTRIKE 1")
    expect hear("bo") == "STRUCK 2 ann@acme\nSTRUCK 1 ann@acme"
    expect items_for("bo") == []
    expect minutes_for("bo").ends_with("| #0 Agenda\nOK")
  })
}

test "items outlast a crash, and a struck one's number isn't used again" {
  with_items(() => {
    _ = send("ann", "STRIKE 2")
    kill()
    start([])
    close("ann")
    dial_in(["ann"])
    expect send("ann", "item 90s Venue") == "OK 3\nLISTED 3 90000 Venue"
    expect items_for("ann") == ["upcoming 1 5000 Dates", "upcoming 3 90000 Venue"]
  })
}

test "a line of speech doesn't cost a write of the upcoming items" {
  with_items(() => {
    writes = count_writes_containing("Budget")
    _ = send("bo", "REPLY\nSAY hello\nDONE")
    expect writes > 0 and count_writes_containing("Budget") == writes
  })
}

test "an item's command is refused for its arguments, its text, its sender and then its item" {
  with_items(() => {
    for line in ["ITEM 5m Logo", "STRIKE 9", "BEGIN 9"] {
      expect send("bo", line) == "ERR not_chair"
    }

    for name in ["ann", "bo"] {
      for line in ["ITEM 5 Logo", "ITEM 0s Logo", "ITEM 1441m Logo", "ITEM"] {
        expect send(name, line) == "ERR bad_argument"
      }

      for line in ["STRIKE #1", "BEGIN", "BEGIN #1"] {
        expect send(name, line) == "ERR bad_argument"
      }

      for title in ["", "a\rb", "x".repeat(201)] {
        expect send(name, "ITEM 5m {title}") == "ERR bad_text"
      }
    }

    expect send("ann", "STRIKE 9") == "ERR no_such_item"
    _ = send("ann", "BEGIN 2")
    expect send("ann", "BEGIN 2\nSTRIKE 2") == "ERR no_such_item\nERR no_such_item"
    expect send("ann", "STATUS").contains("| topic #1 Budget\n")
    for number in 3..=51 {
      expect send("ann", "ITEM 5m Logo").starts_with("OK {number}\n")
    }

    expect send("ann", "ITEM 5m Logo") == "ERR too_many_items"
  })
}

// ## Opening and ending

test "BEGIN clears the stack, and the next item goes before the agenda's own queue" {
  with_items(() => {
    expect send("bo", "TOPIC Gripes").ends_with("FLOOR bo@bolt new_topic #1 180000")
    expect send("cy", "REPLY").ends_with("OK 2")
    expect send("di", "TOPIC #0 Logo").ends_with("OK 3")
    skip_news()
    expect send("ann", "BEGIN 2").starts_with("OK\n")
    expect hear("cy") == """
      ENDED bo@bolt closed
      CLOSED #1 ann@acme
      DROPPED 2 #1
      OPENED #2 #0 ann@acme Budget
      BEGUN 2 #2 600000
      """

    _ = send("ann", "CLOSE #2")
    expect hear("cy") == "CLOSED #2 ann@acme\nOPENED #3 #0 ann@acme Dates\nBEGUN 1 #3 5000"
  })
}

test "a point of order, and a turn on the agenda itself, go on through a BEGIN" {
  with_items(() => {
    _ = send("bo", "REPLY")
    _ = send("di", "ORDER")
    skip_news()
    expect send("ann", "BEGIN 2") == "OK\nOPENED #1 #0 ann@acme Budget\nBEGUN 2 #1 600000"
    expect send("di", "DONE").contains("OK\nENDED di@dyn done\nRESUMED bo@bolt ")
  })
}

test "closing the last topic opens nothing if no item was under way" {
  with_items(() => {
    expect send("ann", "TOPIC Gripes\nCLOSE #1").ends_with("CLOSED #1 ann@acme")
  })
}
