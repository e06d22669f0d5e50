// These tests run the real main on a simulated network, disk and clock. Each member's connection
// has their name.
import server/scenarios { checkpoint, close, kill, send_sigterm, start, wait, write_bytes }

with scenarios

const members = ["ann@acme", "al@acme", "bo@bolt", "cy@core"]

fn token_of(name: Str) -> Text { "a-token-for-tests-{name}" }

fn with_server(scene: fn()) {
  roster = members.map(member => "{member}:{token_of(member.cut('@').0)}").join(",")
  scenarios.run(main, settings: ["MEMBERS={roster}", "--listen", "127.0.0.1:8090"], scene)
}

fn exchange(connection: Str, text: Str) -> Text {
  write_bytes(connection, text, 100ms).bytes().utf8_lossy().trim_end()
}

// Sends a line, and returns all that has arrived on that connection since it was last read.
fn send(connection: Str, line: Str) -> Text { exchange(connection, "{line}\n") }

fn hear(connection: Str) -> Text { exchange(connection, "") }

// Signs the members in, and skips what they hear of that.
fn dial_in(names: [Str]) {
  for name in names {
    expect send(name, "HELLO {token_of(name)}").starts_with("OK {name}@")
  }

  for name in names { _ = hear(name) }
}

// ## Dialing in

test "the room hears who joins and who leaves" {
  with_server(() => {
    expect send("ann", "HELLO {token_of("ann")}") == "OK ann@acme\nJOINED ann@acme"
    dial_in(["bo"])
    close("bo")
    expect hear("ann") == "JOINED bo@bolt\nLEFT bo@bolt"
  })
}

test "a stranger is turned away, and gets no second try" {
  with_server(() => {
    dial_in(["ann"])
    (line, goodbye) = each(("HELLO guess", "BYE bad_token\n"), ("SAY hi", "BYE hello_first\n"))
    reply = write_bytes("stranger", "{line}\nHELLO {token_of("bo")}\n", 1s)
    expect reply.bytes() == goodbye
    expect reply.is_closed()
    expect hear("ann") == ""
  })
}

test "dialing in again replaces the old connection" {
  with_server(() => {
    dial_in(["ann", "bo"])
    expect send("phone", "HELLO {token_of("ann")}") == "OK ann@acme\nJOINED ann@acme"
    expect hear("ann") == "BYE replaced"
    expect hear("bo") == "JOINED ann@acme"
  })
}

test "a member who only listens stays on the line" {
  with_server(() => {
    dial_in(["ann"])
    wait(3h)
    dial_in(["bo"])
    expect hear("ann") == "JOINED bo@bolt"
  })
}

test "a shutdown says goodbye, and doesn't wait for the members" {
  with_server(() => {
    dial_in(["ann"])
    since = checkpoint()
    send_sigterm()
    expect since.exit_codes() == [0]
    expect checkpoint().at - since.at < 1000
    expect hear("ann") == "BYE shutdown"
  })
}
