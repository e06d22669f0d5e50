// Tests the agenda's items through the real main, on a simulated network, disk and clock.
import server/scenarios { close, count_writes_containing, kill, start }
import ./main
import ./scenes { dial_in, hear, minutes_for, send, settings_for }

with scenarios

const names = ["ann", "bo", "cy", "di"]

fn skip_news() {
  for name in names { _ = hear(name) }
}

// Ann is the chair, and has listed two items.
fn with_items(scene: fn()) {
  settings = settings_for(["ann@acme", "bo@bolt", "cy@core", "di@dyn"], "ann@acme")
  scenarios.run(main.main, settings: settings, () => {
    dial_in(names)
    expect send("ann", "ITEM 5s Dates\nITEM 10m Budget")
      == "OK 1\nLISTED 1 5000 Dates\nOK 2\nLISTED 2 600000 Budget"
    for name in names[1..] {
      expect hear(name) == "LISTED 1 5000 Dates\nLISTED 2 600000 Budget"
    }

    scene()
  })
}

// The lines of STATUS that are about items.
fn items_for(name: Str) -> List<Text> {
  send(name, "STATUS")
    .lines()
    .filter(line => line.starts_with("| item ") or line.starts_with("| upcoming "))
    .map(line => "{line.trim_prefix("| ")}")
}

// ## Listing

test "upcoming items are in STATUS and at the end of the minutes, until they're struck" {
  with_items(() => {
    expect items_for("bo") == ["upcoming 1 5000 Dates", "upcoming 2 600000 Budget"]
    expect minutes_for("bo").ends_with("| #0 Agenda\n| Not reached\n|   Dates\n|   Budget\nOK")
    _ = send("ann", "STRIKE 2\nSTRIKE 1")
    expect hear("bo") == "STRUCK 2 ann@acme\nSTRUCK 1 ann@acme"
    expect items_for("bo") == []
    expect minutes_for("bo").ends_with("| #0 Agenda\nOK")
  })
}

test "items outlast a crash, and a struck one's number isn't used again" {
  with_items(() => {
    _ = send("ann", "STRIKE 2")
    kill()
    start([])
    close("ann")
    dial_in(["ann"])
    expect send("ann", "item 90s Venue") == "OK 3\nLISTED 3 90000 Venue"
    expect items_for("ann") == ["upcoming 1 5000 Dates", "upcoming 3 90000 Venue"]
  })
}

test "a line of speech doesn't cost a write of the upcoming items" {
  with_items(() => {
    writes = count_writes_containing("Budget")
    _ = send("bo", "REPLY\nSAY hello\nDONE")
    expect writes > 0 and count_writes_containing("Budget") == writes
  })
}

test "an item's command is refused for its arguments, its text, its sender and then its item" {
  with_items(() => {
    for line in ["ITEM 5m Logo", "STRIKE 9"] { expect send("bo", line) == "ERR not_chair" }
    for name in ["ann", "bo"] {
      for line in ["ITEM 5 Logo", "ITEM 0s Logo", "ITEM 1441m Logo", "ITEM", "STRIKE #1"] {
        expect send(name, line) == "ERR bad_argument"
      }

      for title in ["", "a\rb", "x".repeat(201)] {
        expect send(name, "ITEM 5m {title}") == "ERR bad_text"
      }
    }

    expect send("ann", "STRIKE 9") == "ERR no_such_item"
    for number in 3..=50 {
      expect send("ann", "ITEM 5m Logo").starts_with("OK {number}\n")
    }

    expect send("ann", "ITEM 5m Logo") == "ERR too_many_items"
  })
}
