// Tests floods, slow readers and lines that come in pieces.
import server/scenarios { wait, write_bytes }
import ./helpers { dial_in, hear, send, sign_in, skip_news, with_empty_room }

with scenarios

test "a member who floods the room is slowed down, and can still be interrupted" {
  with_empty_room(() => {
    dial_in(["ann", "bo"])
    _ = send("ann", "REPLY\n" + "SAY again\n".repeat(400))
    wait(2s)
    heard = send("bo", "ORDER")
    expect 200 <= heard.count("SAID ann@acme again") <= 260
    expect heard.ends_with("FLOOR bo@bolt point_of_order #0 30000")
  })
}

test "a member who stops reading holds up nobody, and misses nothing" {
  with_empty_room(() => {
    dial_in(["ann", "bo"])
    speech = List.filled_by(100, i => "{i.zero_pad(3)}{"x".repeat(997)}")
    _ = send("ann", "REPLY")
    for words in speech {
      expect send("ann", "SAY {words}") == "OK\nSAID ann@acme {words}"
    }

    expect hear("bo").lines()[1..].join("\n")
      == speech.map(words => "SAID ann@acme {words}").join("\n")
  })
}

test "a member who is partway through a line that's too long still hears the room" {
  with_empty_room(() => {
    dial_in(["ann", "bo"])
    _ = write_bytes("bo", "SAY {"x".repeat(3_000)}", 100ms)
    _ = send("ann", "REPLY\nSAY hello")
    expect hear("bo") == "FLOOR ann@acme reply #0 120000\nSAID ann@acme hello"
  })
}

type PieceSize = Int where 1 <= it <= 5_000

// Bo's line is all spaces until its last word, so any tail of it would pass for a command.
test "however a line is cut up, its sender hears the room meanwhile, and gets one reply" (
  sizes: [PieceSize; 3],
) {
  with_empty_room(() => {
    dial_in(["ann", "bo"])
    _ = send("ann", "REPLY")
    skip_news(["bo"])
    for size in sizes {
      expect write_bytes("bo", " ".repeat(size), 100ms).bytes() == ""
      _ = send("ann", "SAY {size}")
      expect hear("bo") == "SAID ann@acme {size}"
    }

    fits = sizes.sum(size => Int(size)) + "REPLY".size <= 2_048
    expect send("bo", "REPLY\nDONE")
      == "{if fits { "OK 2" } else { "ERR bad_text" }}\nERR not_your_floor"
  })
}

test "a connection that's replaced is closed, whatever it has left unfinished" (size: PieceSize) {
  with_empty_room(() => {
    dial_in(["bo"])
    _ = write_bytes("bo", "x".repeat(size), 100ms)
    _ = sign_in("phone", "bo")
    goodbye = write_bytes("bo", "", 1s)
    expect goodbye.bytes() == "BYE replaced\n" and goodbye.is_closed()
  })
}
