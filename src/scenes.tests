// Helpers for the tests that run the real main on a simulated network, disk and clock.
import server/scenarios { wait, write_bytes }
import ./main

pub const members = ["ann@acme", "al@acme", "bo@bolt", "cy@core"]

pub fn token_of(name: Str) -> Text { "a-token-for-tests-{name}" }

pub fn usual_settings() -> List<Text> { settings_for(members, ["cy@core"]) }

pub fn settings_for(everyone: [Str], chairs: [Str]) -> List<Text> {
  roster = everyone.map(member => "{member}:{token_of(member.cut('@').0)}").join(",")
  var settings: List<Text> = ["MEMBERS={roster}", "--listen", "127.0.0.1:8090"]
  for chair in chairs { settings += ["--chair", chair] }
  settings
}

pub fn with_server(scene: fn()) { scenarios.run(main.main, settings: usual_settings(), scene) }

pub const names = ["ann", "bo", "cy", "di"]

// Ann is the chair, and everyone in `names` has signed in.
pub fn with_meeting(scene: fn()) {
  settings = settings_for(["ann@acme", "bo@bolt", "cy@core", "di@dyn"], ["ann@acme"])
  scenarios.run(main.main, settings: settings, () => {
    dial_in(names)
    scene()
  })
}

fn exchange(connection: Str, text: Str) -> Text {
  write_bytes(connection, text, 100ms).bytes().utf8_lossy().trim_end()
}

// Sends a line, and returns all that has arrived on that connection since it was last read.
pub fn send(connection: Str, line: Str) -> Text { exchange(connection, "{line}\n") }

pub fn hear(connection: Str) -> Text { exchange(connection, "") }

// A simulation may hold the server up for longer than `send` waits, so this adds what came later.
pub fn hear_rest(connection: Str, so_far: Str) -> Text {
  wait(1s)
  "{so_far}\n{hear(connection)}".trim()
}

// Signs the members in, and skips what they hear of that.
pub fn dial_in(callers: [Str]) {
  for name in callers {
    expect send(name, "HELLO {token_of(name)}").starts_with("OK {name}@")
  }

  for name in callers { _ = hear(name) }
}

// Each timestamp is replaced by a T.
pub fn minutes_for(name: Str) -> Text {
  _ = hear(name)
  send(name, "MINUTES")
    .lines()
    .map(line => {
      stamp = line.words().first_where(word => word.starts_with("2027-03-01T09:"))
      if stamp is some(text) { line.replace(text, "T") } else { "{line}" }
    })
    .join("\n")
}
