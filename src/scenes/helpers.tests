// Helpers for the tests in this folder, which run the real main on a simulated network, disk and
// clock.
import server/scenarios { close, kill, power_loss, send_sigterm, start, wait, write_bytes }
import ../cast { al, ann, bo, cy, di }
import ../main
import ../member { Member }

// A member's usual connection has their name. The regulars are in most meetings, and Al in some.
pub const everyone = ["ann", "al", "bo", "cy", "di"]
pub const regulars = ["ann", "bo", "cy", "di"]

// ## Starting and stopping

pub fn token_of(name: Str) -> Text { "a-token-for-tests-{name}" }

pub fn settings_for(members: [Member], chairs: [Member]) -> List<Text> {
  roster = members.map(member => "{member}:{token_of(member.name)}").join(",")
  var settings: List<Text> = ["MEMBERS={roster}", "--listen", "127.0.0.1:8090"]
  for chair in chairs { settings += ["--chair", "{chair}"] }
  settings
}

pub fn usual_settings() -> List<Text> { settings_for([ann, al, bo, cy, di], chairs: [ann]) }

// The server has started, and nobody has signed in.
pub fn with_empty_room(scene: fn()) { scenarios.run(main.main, settings: usual_settings(), scene) }

// The server has started, and the regulars have signed in.
pub fn with_regulars(scene: fn()) {
  with_empty_room(() => {
    dial_in(regulars)
    scene()
  })
}

pub type Stop = crash | power_loss | shutdown

// Nobody is signed in afterward. Any `settings` replace the earlier ones.
pub fn restart(stop: Stop, settings: [Text] = []) {
  match stop {
    :crash => kill()
    :power_loss => power_loss()
    :shutdown => send_sigterm()
  }

  start_again(settings)
}

// For a server that has stopped. Each member's usual connection is freed, so that they can dial in.
pub fn start_again(settings: [Text] = []) {
  for name in everyone {
    _ = hear(name)  // `close` refuses a connection that was never tried.
    close(name)
  }

  start(settings)
}

// ## Talking

fn exchange(connection: Str, text: Str) -> Text {
  write_bytes(connection, text, 100ms).bytes().utf8_lossy().trim_end()
}

// Sends a line, and returns all that has arrived on that connection since it was last read.
pub fn send(connection: Str, line: Str) -> Text { exchange(connection, "{line}\n") }

pub fn hear(connection: Str) -> Text { exchange(connection, "") }

// A simulation may hold the server up for longer than `send` waits, so this adds what came later.
pub fn hear_rest(connection: Str, so_far: Str) -> Text {
  wait(1s)
  "{so_far}\n{hear(connection)}".trim()
}

// Signs a member in on this connection, and returns all that it's sent.
pub fn sign_in(connection: Str, name: Str) -> Text { send(connection, "HELLO {token_of(name)}") }

// Signs the members in on their usual connections, and skips what they hear of that.
pub fn dial_in(names: [Str]) {
  for name in names { expect sign_in(name, name).starts_with("OK {name}@") }
  skip_news(names)
}

pub fn skip_news(names: [Str]) {
  for name in names { _ = hear(name) }
}

// Sends a command, and returns its reply alone.
pub fn reply_to(name: Str, line: Str) -> Text {
  skip_news([name])
  send(name, line).cut('\n').0
}

// Sends a command that has to be accepted, and returns what all those in the `room` then hear.
pub fn news_of(name: Str, line: Str, room: [Str] = regulars) -> Text {
  (reply, rest) = send(name, line).cut('\n')
  expect reply.starts_with("OK")
  news = rest else ""
  for other in room.filter(it => it != name) { expect hear(other) == news }
  news
}

// ## Reading what was sent

// The milliseconds that come straight after `start`, and run up to `until` or the end of the text.
pub fn ms_after(start: Str, text: Str, until: Str = "\n") -> Int {
  rest = text.cut_text(start).1 else panic("got {text}")
  rest.cut_text(until).0.to_int() else panic("got {text}")
}

// The members that STATUS lists as present, speaking, paused or waiting.
pub fn members_listed(status: Str) -> Set<Text> {
  Set.of(status.lines().filter(line => line.starts_with("| ")).flat_map(line => {
    line.words().filter(word => word.contains("@")).map(word => "{word}")
  }))
}

// Each timestamp is replaced by a T.
pub fn minutes_for(name: Str) -> Text {
  skip_news([name])
  send(name, "MINUTES")
    .lines()
    .map(line => {
      stamp = line.words().first_where(word => word.starts_with("2027-03-01T09:"))
      if stamp is some(text) { line.replace(text, "T") } else { "{line}" }
    })
    .join("\n")
}
