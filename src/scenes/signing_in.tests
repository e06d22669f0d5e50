// Tests dialing in, and the limit on how often a member may.
import tasks
import server/scenarios { close, move_clock, wait, write_bytes }
import ./helpers { dial_in, hear, restart, send, sign_in, skip_news, token_of, with_empty_room }

with scenarios

test "the room hears who joins and who leaves" {
  with_empty_room(() => {
    expect sign_in("ann", "ann") == "OK ann@acme\nJOINED ann@acme"
    dial_in(["bo"])
    close("bo")
    expect hear("ann") == "JOINED bo@bolt\nLEFT bo@bolt"
  })
}

test "a stranger is turned away, and gets no second try" {
  with_empty_room(() => {
    dial_in(["ann"])
    (line, goodbye) = each(("HELLO guess", "BYE bad_token\n"), ("SAY hi", "BYE hello_first\n"))
    reply = write_bytes("stranger", "{line}\nHELLO {token_of("bo")}\n", 1s)
    expect reply.bytes() == goodbye
    expect reply.is_closed()
    expect hear("ann") == ""
  })
}

test "a member whose token is several words can sign in" {
  with_empty_room(() => {
    restart(:crash, ["MEMBERS=ann@acme:correct horse battery staple"])
    expect send("ann", "HELLO correct horse battery staple") == "OK ann@acme\nJOINED ann@acme"
  })
}

test "dialing in again replaces the old connection" {
  with_empty_room(() => {
    dial_in(["ann", "bo"])
    expect sign_in("phone", "ann") == "OK ann@acme\nJOINED ann@acme"
    expect hear("ann") == "BYE replaced"
    expect hear("bo") == "JOINED ann@acme"
  })
}

test "a member who only listens stays on the line" {
  with_empty_room(() => {
    dial_in(["ann"])
    wait(3h)
    dial_in(["bo"])
    expect hear("ann") == "JOINED bo@bolt"
  })
}

// ## Too many sign-ins

// Ann signs in on this many connections at once. Returns the first line that each was sent.
fn redial_at_once(prefix: Str, count: Size) -> List<Text> {
  tasks.map_index(count, i => "{sign_in("{prefix} {i}", "ann").cut('\n').0}")
}

test "a member may sign in ten times at once, and then twice a second" {
  with_empty_room(() => {
    expect redial_at_once("first", 12).count(reply => reply == "OK ann@acme") == 10
    move_clock(each(0s, 1h, -1h))
    wait(1s)
    expect redial_at_once("later", 12).count(reply => reply == "OK ann@acme") == 2
  })
}

test "a sign-in that's refused leaves the member's connection, turn and requests as they were" {
  with_empty_room(() => {
    dial_in(["bo"])
    _ = redial_at_once("earlier", 9)
    _ = send("ann", "HELLO {token_of("ann")}\nORDER\nQUESTION")
    skip_news(["bo"])
    refusal = write_bytes("phone", "HELLO {token_of("ann")}\nDONE\n", 100ms)
    expect refusal.bytes() == "BYE try_later\n" and refusal.is_closed()

    expect send("ann", "DONE") == "OK\nENDED ann@acme done\nFLOOR ann@acme question #0 60000"
    expect hear("bo") == "ENDED ann@acme done\nFLOOR ann@acme question #0 60000"
  })
}

// Ann pastes some lines, signs in on several connections, and a second later on one more.
type Spree { pasted: PasteSize, sign_ins: SignInCount }
type PasteSize = Int where 0 <= it <= 300
type SignInCount = Int where 0 <= it <= 15

test "no sign-in is kept waiting, and only those that come within a second of another are refused" (
  sprees: [Spree; 2],
) {
  with_empty_room(() => {
    var line = "ann"
    dial_in([line])
    for i, spree in sprees {
      _ = write_bytes(line, "SHOUT\n".repeat(spree.pasted), 100ms)
      for reply in redial_at_once("spree {i}", spree.sign_ins) {
        expect reply == "OK ann@acme" or reply == "BYE try_later"
      }

      expect sign_in("bo {i}", "bo").starts_with("OK bo@bolt")
      wait(800ms)  // The sends took the rest of the second.
      line = "line {i}"
      expect sign_in(line, "ann") == "OK ann@acme\nJOINED ann@acme"
    }
  })
}

test "a connection that's replaced gives up its slot, even if it's stuck on what it has to send" {
  with_empty_room(() => {
    dial_in(["ann", "bo"])
    _ = send("bo", "REPLY\n" + "SAY {"x".repeat(1_000)}\n".repeat(150))
    wait(5s)
    _ = sign_in("phone", "ann")
    wait(11s)

    // Reading would free the connection, if it were still there.
    rest = write_bytes("ann", "", 1s)
    expect rest.is_closed() and not rest.bytes().contains("BYE replaced")
    expect send("phone", "REPLY") == "OK 2"
  })
}
