// Tests that the minutes hold what the room heard, under its topic.
import tasks
import server/scenarios { wait }
import ../outline { speeches_minuted }
import ./helpers {
  dial_in, everyone, hear, hear_rest, minutes_for, news_of, restart, send, with_empty_room,
  with_regulars,
}

with scenarios

test "the minutes are nested by topic" {
  with_empty_room(() => {
    dial_in(["ann", "al", "bo", "cy"])
    _ = send("cy", "TOPIC Dates\nSAY Use ISO 8601.\nDONE")
    _ = send("bo", "TOPIC Leap seconds\nSAY They matter.")
    _ = send("al", "QUESTION #1\nTOPIC Never heard\nORDER\nSAY Out of scope.\nDONE")
    _ = send("ann", "TOPIC #0 Money\nCLOSE #2")
    _ = send("al", "SAY Which edition?")
    wait(1m)
    _ = send("ann", "CLOSE #1")
    expect minutes_for("cy") == """
      | Attendance
      |   acme, 1m00s on the floor: al, ann
      |   bolt, 0m00s on the floor: bo
      |   core, 0m00s on the floor: cy
      | #0 Agenda
      |   #1 Dates
      |     T cy@core raised the topic
      |       cy@core: Use ISO 8601.
      |     #2 Leap seconds
      |       T bo@bolt raised the topic
      |         bo@bolt: They matter.
      |       T bo@bolt was interrupted
      |       T al@acme raised a point of order
      |         al@acme: Out of scope.
      |       T bo@bolt resumed
      |       T bo@bolt was stopped by the chair
      |       T ann@acme closed the topic
      |         al@acme was still waiting
      |     T al@acme asked a clarifying question
      |       al@acme: Which edition?
      |     T al@acme ran out of time
      |     T ann@acme closed the topic
      |   #3 Money
      |     T ann@acme raised the topic
      OK
      """
  })
}

test "minutes of several pages have every line once, in order" {
  with_empty_room(() => {
    dial_in(["ann"])
    _ = send("ann", "TOPIC Counting\n" + List.filled_by(100, i => "SAY {i}").join("\n"))
    wait(5s)
    text = minutes_for("ann")
    expect text.lines().filter_map(line => line.cut_text("ann@acme: ").1?.to_int())
      == List.filled_by(100, i => i)
  })
}

// ## A turn that goes on after a nested topic

test "words spoken on the agenda after a BEGIN aren't minuted as part of the item" {
  with_regulars(() => {
    _ = send("ann", "ITEM 10m Budget")
    _ = send("bo", "REPLY\nSAY Before we start:")
    _ = send("ann", "BEGIN 1")
    wait(1s)
    _ = send("bo", "SAY I object.\nSAY Strongly.\nDONE")
    wait(2s)
    _ = send("cy", "REPLY\nSAY I move that we adopt it.\nDONE")
    _ = send("ann", "CLOSE #1")
    expect minutes_for("di").ends_with("""
      | #0 Agenda
      |   T bo@bolt replied
      |     bo@bolt: Before we start:
      |   #1 Budget
      |     T item 1 began
      |     T cy@core replied
      |       cy@core: I move that we adopt it.
      |     T ann@acme closed the topic
      |   T bo@bolt continued
      |     bo@bolt: I object.
      |     bo@bolt: Strongly.
      OK
      """)

    minutes = send("di", "MINUTES")
    expect time_of("item 1 began", minutes) < time_of("bo@bolt continued", minutes)
    expect time_of("bo@bolt continued", minutes) < time_of("cy@core replied", minutes)
  })
}

fn time_of(entry: Str, minutes: Str) -> Text {
  line = minutes.lines().first_where(it => it.ends_with(entry)) else panic("no {entry}")
  line.trim_prefix("|").trim_suffix(entry).trim()
}

test "a point of order is continued after a BEGIN, and the speaker who then resumes isn't" {
  with_regulars(() => {
    _ = send("ann", "ITEM 10m Budget")
    _ = send("bo", "REPLY\nSAY One")
    _ = send("di", "ORDER")
    _ = send("ann", "BEGIN 1")
    _ = send("di", "SAY Thanks.\nDONE")
    _ = send("bo", "SAY Two")
    expect minutes_for("cy").ends_with("""
      | #0 Agenda
      |   T bo@bolt replied
      |     bo@bolt: One
      |   T bo@bolt was interrupted
      |   T di@dyn raised a point of order
      |   #1 Budget
      |     T item 1 began
      |   T di@dyn continued
      |     di@dyn: Thanks.
      |   T bo@bolt resumed
      |     bo@bolt: Two
      OK
      """)
  })
}

test "a turn on the agenda that outlasts two items is continued after each" {
  with_regulars(() => {
    _ = send("ann", "ITEM 10m Dates\nITEM 10m Budget")
    _ = send("bo", "REPLY")
    _ = send("ann", "BEGIN 1\nLIMIT 1m")
    expect hear("cy").ends_with("SHORTENED bo@bolt 60000")
    _ = send("bo", "SAY One")
    _ = send("ann", "CLOSE #1")
    _ = send("bo", "SAY Two")
    expect minutes_for("cy").ends_with("""
      | #0 Agenda
      |   T bo@bolt replied
      |   #1 Dates
      |     T item 1 began
      |     T ann@acme limited turns to 60s
      |     T ann@acme closed the topic
      |   T bo@bolt continued
      |     bo@bolt: One
      |   #2 Budget
      |     T item 2 began
      |   T bo@bolt continued
      |     bo@bolt: Two
      OK
      """)
  })
}

// ## Races and faults

// This runs many times, with a crash, a power loss, a full disk or a failed sync at each write.
test "whatever fails, what the room heard is in the minutes, and what was refused isn't" {
  with_empty_room(() => {
    dial_in(["ann", "bo"])
    _ = send("ann", "TOPIC Dates")
    reply = simulate(() => send("ann", "SAY Use ISO 8601."))
    was_heard = hear("bo").contains("Use ISO 8601.")

    restart(:power_loss)
    dial_in(["cy"])
    is_minuted = minutes_for("cy").contains("|       ann@acme: Use ISO 8601.")
    if was_heard or reply.starts_with("OK") { expect is_minuted }
    if reply.starts_with("ERR") { expect not is_minuted }
  })
}

// Each speech is like "#1 ann@acme: words", with the topic of the turn that it was part of.
fn speeches_heard(transcript: Str) -> List<Text> {
  var speeches = List<Text>(), topic_by_turn = List<Text>()  // A paused turn is below the holder's.
  for line in transcript.lines() {
    match line.words().list() {
      ["FLOOR", _, _, topic, _] => topic_by_turn.push(topic)
      ["ENDED", _, _] => _ = topic_by_turn.pop()
      ["SAID", member, words] => speeches.push("{topic_by_turn.last() else "?"} {member}: {words}")
      else => {}
    }
  }

  speeches
}

// Ann has the floor. Three members send five lines each, all at once, so some of those are refused.
const crosstalk: List<(Text, Text)> = [
  ("ann", "SAY a1\nSAY a2\nDONE\nREPLY\nSAY a3"),
  ("bo", "ORDER\nSAY b1\nDONE\nTOPIC Zones\nSAY b2"),
  ("al", "QUESTION\nSAY c1\nORDER\nSAY c2\nDONE"),
]

// Returns what each of them has been sent so far.
fn talk_over_each_other() -> List<Text> {
  replies = tasks.map(crosstalk, ((name, lines)) => send(name, lines))
  wait(1s)
  replies
}

fn whole_transcripts(so_far: [Text]) -> List<Text> {
  List.filled_by(so_far.size, i => hear_rest(crosstalk[i].0, so_far[i]))
}

fn is_reply(line: Str) -> Bool { line.starts_with("OK") or line.starts_with("ERR") }

test "when members talk over each other, all hear the same, and that's what is minuted" {
  with_empty_room(() => {
    dial_in(everyone)
    opening = news_of("ann", "TOPIC Dates", everyone)
    transcripts = whole_transcripts(simulate(only: [], () => talk_over_each_other()))

    room = hear("cy")
    for transcript in transcripts {
      expect transcript.lines().count(line => is_reply(line)) == 5
      expect transcript.lines().filter(line => not is_reply(line)).join("\n") == room
    }

    heard = speeches_heard("{opening}\n{room}")
    expect not heard.is_empty() and speeches_minuted(minutes_for("cy")) == heard
  })
}

// This runs with each fault at each write. A crash may come between saving words and sending
// them, so the minutes may have more than was heard.
test "whatever fails in a busy meeting, what anyone heard is minuted once, in order and in place" {
  with_empty_room(() => {
    dial_in(everyone)
    opening = news_of("ann", "TOPIC Dates", everyone)
    transcripts = whole_transcripts(simulate(() => talk_over_each_other())) + [hear("cy")]

    restart(:power_loss)
    dial_in(["cy"])
    minuted = speeches_minuted(minutes_for("cy"))
    expect Set.of(minuted).size == minuted.size
    for transcript in transcripts {
      heard = speeches_heard("{opening}\n{transcript}")
      expect minuted.first_items(heard.size) == heard
    }
  })
}

test "minutes that are sent while someone speaks hold just what was heard before them" {
  with_empty_room(() => {
    dial_in(["ann", "bo"])
    speech = List.filled_by(40, i => "SAY {i}")
    _ = send("ann", "TOPIC Counting\n" + speech[..34].join("\n"))
    wait(5s)
    (reply, _) = simulate(
      only: [],
      () => tasks.all(() => send("bo", "MINUTES"), () => send("ann", speech[34..].join("\n"))),
    )

    transcript = hear_rest("bo", reply)
    (before, listing) = transcript.cut_text("| Attendance\n")
    (minutes, _) = (listing else "").cut_text("\nOK")
    expect minutes.lines().all(line => line.starts_with("| "))
    expect speeches_minuted(minutes) == speeches_heard(before)
    expect speeches_heard(transcript) == List.filled_by(40, i => "#1 ann@acme: {i}")
  })
}
