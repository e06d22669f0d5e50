// Helpers for the tests that run the real main on a simulated network, disk and clock.
import server/scenarios { wait, write_bytes }
import ./cast { al, ann, bo, cy, di }
import ./main
import ./member { Member }

// A member's usual connection has their name. These are in most meetings, and Al only in some.
pub const regulars = ["ann", "bo", "cy", "di"]

pub fn token_of(name: Str) -> Text { "a-token-for-tests-{name}" }

pub fn settings_for(members: [Member], chairs: [Member]) -> List<Text> {
  roster = members.map(member => "{member}:{token_of(member.name)}").join(",")
  var settings: List<Text> = ["MEMBERS={roster}", "--listen", "127.0.0.1:8090"]
  for chair in chairs { settings += ["--chair", "{chair}"] }
  settings
}

pub fn usual_settings() -> List<Text> { settings_for([ann, al, bo, cy, di], chairs: [ann]) }

// The server has started, and nobody has signed in.
pub fn with_empty_room(scene: fn()) { scenarios.run(main.main, settings: usual_settings(), scene) }

// The server has started, and the regulars have signed in.
pub fn with_regulars(scene: fn()) {
  with_empty_room(() => {
    dial_in(regulars)
    scene()
  })
}

fn exchange(connection: Str, text: Str) -> Text {
  write_bytes(connection, text, 100ms).bytes().utf8_lossy().trim_end()
}

// Sends a line, and returns all that has arrived on that connection since it was last read.
pub fn send(connection: Str, line: Str) -> Text { exchange(connection, "{line}\n") }

pub fn hear(connection: Str) -> Text { exchange(connection, "") }

// A simulation may hold the server up for longer than `send` waits, so this adds what came later.
pub fn hear_rest(connection: Str, so_far: Str) -> Text {
  wait(1s)
  "{so_far}\n{hear(connection)}".trim()
}

// Signs a member in on this connection, and returns all that it's sent.
pub fn sign_in(connection: Str, name: Str) -> Text { send(connection, "HELLO {token_of(name)}") }

// Signs the members in on their usual connections, and skips what they hear of that.
pub fn dial_in(names: [Str]) {
  for name in names { expect sign_in(name, name).starts_with("OK {name}@") }
  for name in names { _ = hear(name) }
}

// Each timestamp is replaced by a T.
pub fn minutes_for(name: Str) -> Text {
  _ = hear(name)
  send(name, "MINUTES")
    .lines()
    .map(line => {
      stamp = line.words().first_where(word => word.starts_with("2027-03-01T09:"))
      if stamp is some(text) { line.replace(text, "T") } else { "{line}" }
    })
    .join("\n")
}
