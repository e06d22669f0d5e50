// These tests run the real main on a simulated network, disk and clock. Each member's connection
// has their name.
import tasks
import server/scenarios {
  checkpoint, close, count_writes_containing, move_clock, send_sigterm, set_disk_fault, wait,
  write_bytes, write_bytes_until,
}
import ./cast { al, ann, bo, cy }
import ./outline { speeches_minuted }
import ./scenes {
  dial_in, everyone, hear, hear_rest, members_listed, minutes_for, ms_after, news_of, restart, send,
  settings_for, sign_in, skip_news, start_again, token_of, with_empty_room, with_regulars,
}

with scenarios

// ## Dialing in

test "the room hears who joins and who leaves" {
  with_empty_room(() => {
    expect sign_in("ann", "ann") == "OK ann@acme\nJOINED ann@acme"
    dial_in(["bo"])
    close("bo")
    expect hear("ann") == "JOINED bo@bolt\nLEFT bo@bolt"
  })
}

test "a stranger is turned away, and gets no second try" {
  with_empty_room(() => {
    dial_in(["ann"])
    (line, goodbye) = each(("HELLO guess", "BYE bad_token\n"), ("SAY hi", "BYE hello_first\n"))
    reply = write_bytes("stranger", "{line}\nHELLO {token_of("bo")}\n", 1s)
    expect reply.bytes() == goodbye
    expect reply.is_closed()
    expect hear("ann") == ""
  })
}

test "a member whose token is several words can sign in" {
  with_empty_room(() => {
    restart(:crash, ["MEMBERS=ann@acme:correct horse battery staple"])
    expect send("ann", "HELLO correct horse battery staple") == "OK ann@acme\nJOINED ann@acme"
  })
}

test "dialing in again replaces the old connection" {
  with_empty_room(() => {
    dial_in(["ann", "bo"])
    expect sign_in("phone", "ann") == "OK ann@acme\nJOINED ann@acme"
    expect hear("ann") == "BYE replaced"
    expect hear("bo") == "JOINED ann@acme"
  })
}

test "a member who only listens stays on the line" {
  with_empty_room(() => {
    dial_in(["ann"])
    wait(3h)
    dial_in(["bo"])
    expect hear("ann") == "JOINED bo@bolt"
  })
}

test "a shutdown says goodbye, and doesn't wait for the members" {
  with_empty_room(() => {
    dial_in(["ann"])
    since = checkpoint()
    send_sigterm()
    expect since.exit_codes() == [0]
    expect checkpoint().at - since.at < 1000
    expect hear("ann") == "BYE shutdown"
  })
}

// ## Redialing

// Bo has the floor on #1, and Cy is waiting to reply with ticket 2.
fn wait_to_reply() {
  dial_in(["ann", "al", "bo", "cy"])
  _ = send("bo", "TOPIC Dates")
  expect send("cy", "REPLY").ends_with("OK 2")
}

test "a member who redials is told that their topic closed, each time, and nobody else is" {
  with_empty_room(() => {
    wait_to_reply()
    _ = send("ann", "CLOSE #1")
    skip_news(["bo"])
    for connection in ["phone", "laptop"] {
      expect sign_in(connection, "cy") == "OK cy@core\nJOINED cy@core\nDROPPED 2 #1"
      expect hear("bo") == "JOINED cy@core"
    }

    expect minutes_for("ann").count("cy@core was still waiting") == 1
  })
}

test "a member who has been absent since their topic closed isn't told again" {
  with_empty_room(() => {
    wait_to_reply()
    _ = send("ann", "CLOSE #1")
    match each("hang up", "crash", "shutdown") {
      "hang up" => {
        close("cy")
        expect hear("ann") == "LEFT cy@core"
      }
      "crash" => restart(:crash)
      else => restart(:shutdown)
    }

    for connection in ["phone", "laptop"] {
      expect sign_in(connection, "cy") == "OK cy@core\nJOINED cy@core"
    }
  })
}

test "a member who redials is told that they hold the floor, and for how much longer" {
  with_empty_room(() => {
    wait_to_reply()
    _ = send("bo", "DONE")
    wait(2s)
    heard = sign_in("phone", "cy")
    ms = ms_after("HOLDING reply #1 ", heard)
    expect heard == "OK cy@core\nJOINED cy@core\nHOLDING reply #1 {ms}"
    expect 117_800 <= ms < 118_000  // `send` takes 200 ms.
    _ = send("phone", "SAY Agreed")
    expect hear("bo") == "JOINED cy@core\nSAID cy@core Agreed"
  })
}

test "a member who redials while they're interrupted isn't told that they hold the floor" {
  with_empty_room(() => {
    wait_to_reply()
    _ = send("bo", "DONE")
    _ = send("al", "ORDER")
    expect sign_in("phone", "cy") == "OK cy@core\nJOINED cy@core"
    _ = send("al", "DONE")
    expect hear("phone").starts_with("ENDED al@acme done\nRESUMED cy@core ")
  })
}

// The chair closes a topic on which Cy has this many requests, and then Cy's line has this fate.
type Closing { requests: RequestCount, fate: Fate }
type RequestCount = Int where 0 <= it <= 20
type Fate = stays | is_replaced | hangs_up | crashes

test "a redial repeats a member's own latest 20 notices since they were last absent" (
  closings: [Closing; 4],
) {
  with_empty_room(() => {
    dial_in(["ann", "bo", "cy"])
    var line = "cy", notices = List<Text>()
    for i, closing in closings {
      _ = send("ann", "TOPIC Dates")
      _ = send("bo", "REPLY")
      for n in 0..closing.requests {
        ticket = send(line, "TOPIC {n}").cut_text("OK ").1 else panic("refused")
        notices.push("DROPPED {ticket} #{i + 1}")
      }

      _ = send("ann", "CLOSE #{i + 1}")
      match closing.fate {
        :stays => continue
        :is_replaced => {}
        :hangs_up => {
          close(line)
          wait(1s)
          notices.clear()
        }
        :crashes => {
          restart(:crash)
          dial_in(["ann", "bo"])
          notices.clear()
        }
      }

      line = "line {i}"
      expect sign_in(line, "cy")
        == (["OK cy@core\nJOINED cy@core"] + notices.last_items(20)).join("\n")
    }
  })
}

test "a member who redials just as their topic closes is told once, whichever comes first" {
  with_empty_room(() => {
    wait_to_reply()
    (so_far, _) = simulate(
      only: [],
      () => tasks.all(() => sign_in("phone", "cy"), () => send("ann", "CLOSE #1")),
    )
    heard = hear_rest("phone", so_far)
    expect heard.starts_with("OK cy@core\nJOINED cy@core\n")
    expect heard.count("DROPPED") == 1 and heard.ends_with("DROPPED 2 #1")
  })
}

// ## Too many sign-ins

// Ann signs in on this many connections at once. Returns the first line that each was sent.
fn redial_at_once(prefix: Str, count: Size) -> List<Text> {
  tasks.map_index(count, i => "{sign_in("{prefix} {i}", "ann").cut('\n').0}")
}

test "a member may sign in ten times at once, and then twice a second" {
  with_empty_room(() => {
    expect redial_at_once("first", 12).count(reply => reply == "OK ann@acme") == 10
    move_clock(each(0s, 1h, -1h))
    wait(1s)
    expect redial_at_once("later", 12).count(reply => reply == "OK ann@acme") == 2
  })
}

test "a sign-in that's refused leaves the member's connection, turn and requests as they were" {
  with_empty_room(() => {
    dial_in(["bo"])
    _ = redial_at_once("earlier", 9)
    _ = send("ann", "HELLO {token_of("ann")}\nORDER\nQUESTION")
    skip_news(["bo"])
    refusal = write_bytes("phone", "HELLO {token_of("ann")}\nDONE\n", 100ms)
    expect refusal.bytes() == "BYE try_later\n" and refusal.is_closed()

    expect send("ann", "DONE") == "OK\nENDED ann@acme done\nFLOOR ann@acme question #0 60000"
    expect hear("bo") == "ENDED ann@acme done\nFLOOR ann@acme question #0 60000"
  })
}

// Ann pastes some lines, signs in on several connections, and a second later on one more.
type Spree { pasted: PasteSize, sign_ins: SignInCount }
type PasteSize = Int where 0 <= it <= 300
type SignInCount = Int where 0 <= it <= 15

test "no sign-in is kept waiting, and only those that come within a second of another are refused" (
  sprees: [Spree; 2],
) {
  with_empty_room(() => {
    var line = "ann"
    dial_in([line])
    for i, spree in sprees {
      _ = write_bytes(line, "SHOUT\n".repeat(spree.pasted), 100ms)
      for reply in redial_at_once("spree {i}", spree.sign_ins) {
        expect reply == "OK ann@acme" or reply == "BYE try_later"
      }

      expect sign_in("bo {i}", "bo").starts_with("OK bo@bolt")
      wait(800ms)  // The sends took the rest of the second.
      line = "line {i}"
      expect sign_in(line, "ann") == "OK ann@acme\nJOINED ann@acme"
    }
  })
}

test "a connection that's replaced gives up its slot, even if it's stuck on what it has to send" {
  with_empty_room(() => {
    dial_in(["ann", "bo"])
    _ = send("bo", "REPLY\n" + "SAY {"x".repeat(1_000)}\n".repeat(150))
    wait(5s)
    _ = sign_in("phone", "ann")
    wait(11s)

    // Reading would free the connection, if it were still there.
    rest = write_bytes("ann", "", 1s)
    expect rest.is_closed() and not rest.bytes().contains("BYE replaced")
    expect send("phone", "REPLY") == "OK 2"
  })
}

// ## Speaking

test "only the floor holder's words reach the room" {
  with_empty_room(() => {
    dial_in(["ann", "bo", "cy"])
    expect send("ann", "REPLY") == "OK 1\nFLOOR ann@acme reply #0 120000"
    expect send("bo", "QUESTION") == "FLOOR ann@acme reply #0 120000\nOK 2"
    expect send("bo", "SAY me first") == "ERR not_your_floor"
    _ = send("ann", "SAY I agree\nDONE\nSAY and another thing")
    expect hear("cy") == """
      FLOOR ann@acme reply #0 120000
      SAID ann@acme I agree
      ENDED ann@acme done
      FLOOR bo@bolt question #0 60000
      """
  })
}

test "when several members ask and speak at once, the room hears just one" {
  with_empty_room(() => {
    members = [ann, al, bo]
    names = members.map(member => member.name)
    dial_in(["ann", "al", "bo", "cy"])
    so_far = simulate(only: [], () => tasks.map(names, name => send(name, "REPLY\nSAY I'm {name}")))
    replies = List.filled_by(names.size, i => hear_rest(names[i], so_far[i]))

    winner = replies.find_where(reply => reply.starts_with("OK 1")) else panic("nobody was first")
    expect hear("cy")
      == "FLOOR {members[winner]} reply #0 120000\nSAID {members[winner]} I'm {names[winner]}"
    expect replies.count(reply => reply.contains("ERR not_your_floor")) == 2
  })
}

test "a speaker who hangs up passes the floor on, and one who dials in again keeps it" {
  with_empty_room(() => {
    dial_in(["ann", "bo"])
    _ = send("ann", "REPLY")
    _ = send("bo", "REPLY")
    _ = send("phone", "HELLO {token_of("ann")}\nSAY still here")
    close("ann")
    close("phone")
    expect hear("bo") == """
      JOINED ann@acme
      SAID ann@acme still here
      LEFT ann@acme
      ENDED ann@acme left
      FLOOR bo@bolt reply #0 120000
      """
  })
}

test "a mistyped line is refused, and doesn't cost the speaker the floor" {
  with_empty_room(() => {
    dial_in(["ann"])
    _ = send("ann", "reply")
    expect send("ann", "SHOUT hello") == "ERR unknown_command"
    expect send("ann", "DONE now") == "ERR bad_argument"
    expect send("ann", "WITHDRAW 99999999999999999999") == "ERR bad_argument"
    expect send("ann", "SAY a\rSAID bo@bolt b") == "ERR bad_text"
    expect send("ann", "SAY {"a".repeat(5_000)}") == "ERR bad_text"
    expect send("ann", "say hello") == "OK\nSAID ann@acme hello"
  })
}

test "after a restart, nobody who has gone holds the floor or waits for it" {
  with_empty_room(() => {
    dial_in(["ann", "bo"])
    for name in ["ann", "bo"] { _ = send(name, "REPLY") }
    restart(:crash)
    dial_in(["cy"])
    expect send("cy", "REPLY") == "OK 3\nFLOOR cy@core reply #0 120000"
  })
}

// ## Time

test "a turn ends when its time is up, whatever happens to the date" {
  with_empty_room(() => {
    dial_in(["ann", "bo"])
    _ = send("ann", "QUESTION")
    _ = send("bo", "REPLY")
    move_clock(each(0s, 1h, -1h))
    wait(59s)
    expect hear("ann") == ""
    wait(1s)
    expect hear("ann") == "ENDED ann@acme time\nFLOOR bo@bolt reply #0 120000"
    expect send("ann", "SAY one more thing") == "ERR not_your_floor"
  })
}

test "an organization's time on the floor outlasts a restart" {
  with_empty_room(() => {
    dial_in(["ann"])
    _ = send("ann", "REPLY")
    _ = send("ann", "DONE")
    restart(:crash)
    dial_in(["al", "bo", "cy"])
    for name in ["cy", "al", "bo"] { _ = send(name, "REPLY") }
    expect send("cy", "DONE").ends_with("FLOOR bo@bolt reply #0 120000")
  })
}

test "STATUS and the minutes count the time of a speaker who has sent nothing for a while" {
  with_empty_room(() => {
    dial_in(["ann", "al", "bo", "cy"])
    _ = send("bo", "REPLY")
    wait(10s)
    _ = send("bo", "DONE")
    for name in ["ann", "al", "bo"] { _ = send(name, "REPLY") }
    wait(100s)
    expect send("cy", "STATUS")
      .ends_with("| waiting bo@bolt reply 4\n| waiting al@acme reply 3\nOK")
    expect send("cy", "MINUTES").contains("acme, 1m40s on the floor")
    expect send("ann", "DONE").ends_with("FLOOR bo@bolt reply #0 120000")
  })
}

test "the clock stops for an interrupted speaker, and runs out after they resume" {
  with_empty_room(() => {
    dial_in(["ann", "bo", "cy"])
    _ = send("ann", "REPLY")
    wait(100s)
    _ = send("bo", "ORDER")
    [_, paused, "FLOOR bo@bolt point_of_order #0 30000"] = hear("cy").lines() else panic("no pause")
    ms_left = ms_after("PAUSED ann@acme ", paused)
    expect 19_800 <= ms_left <= 20_000  // Each `send` takes up to 200 ms.

    wait(30s)
    expect hear("cy") == "ENDED bo@bolt time\nRESUMED ann@acme {ms_left}"
    wait(19s)
    expect hear("cy") == ""
    wait(1s)
    expect hear("cy") == "ENDED ann@acme time"
  })
}

// Ann's minute is up, but `fault` keeps its end from being recorded. Bo is next.
fn overrun_turn(fault: scenarios.DiskFault) {
  dial_in(["ann", "bo", "cy"])
  _ = send("ann", "QUESTION")
  _ = send("bo", "REPLY")
  skip_news(["ann", "cy"])
  set_disk_fault(fault)
  wait(60s)

  // The disk has recovered, but the timekeeper hasn't got through to it yet.
  set_disk_fault(:ok)
  expect send("cy", "STATUS").contains("| speaking ann@acme question #0 0\n")
}

test "words that come after the time is up aren't heard, even if its end isn't recorded yet" {
  with_empty_room(() => {
    overrun_turn(each(:full, :slow(2s)))
    reply = write_bytes_until("ann", "SAY too late\n", 10s, it => it.bytes().contains("ERR"))
    handover = "ENDED ann@acme time\nFLOOR bo@bolt reply #0 120000"
    expect reply.bytes() == "{handover}\nERR not_your_floor\n"
    expect hear("cy") == handover

    minutes = minutes_for("cy")
    expect minutes.contains("acme, 1m00s on the floor") and not minutes.contains("too late")
  })
}

test "a point of order doesn't revive a turn whose time is up" {
  with_empty_room(() => {
    overrun_turn(:full)
    expect send("cy", "ORDER") == """
      ENDED ann@acme time
      FLOOR bo@bolt reply #0 120000
      OK 3
      PAUSED bo@bolt 120000
      FLOOR cy@core point_of_order #0 30000
      """
  })
}

test "words that come in time are heard, even if the time is up before they're saved" {
  with_empty_room(() => {
    dial_in(["ann", "bo"])
    _ = send("ann", "QUESTION")
    wait(59s)
    set_disk_fault(:slow(2s))
    expect send("ann", "SAY just in time") == ""
    wait(10s)
    expect hear("bo") == """
      FLOOR ann@acme question #0 60000
      SAID ann@acme just in time
      ENDED ann@acme time
      """
  })
}

// ## Topics

test "a topic's title stays private until its proposer has the floor" {
  with_empty_room(() => {
    dial_in(["ann", "bo", "cy"])
    _ = send("ann", "TOPIC Dates")
    _ = send("bo", "TOPIC Leap seconds")
    expect hear("cy") == "OPENED #1 #0 ann@acme Dates\nFLOOR ann@acme new_topic #1 180000"
    _ = send("ann", "DONE")
    expect hear("cy") == """
      ENDED ann@acme done
      OPENED #2 #1 bo@bolt Leap seconds
      FLOOR bo@bolt new_topic #2 180000
      """

    expect send("cy", "REPLY #1") == "OK 3"
    expect send("cy", "TOPIC #0 Money") == "OK 4"
    expect send("cy", "QUESTION #3") == "ERR no_such_topic"
    expect send("cy", "REPLY 1") == "ERR bad_argument"
    expect send("cy", "TOPIC #0") == "ERR bad_text"
  })
}

test "closing a topic tells those waiting on it, and goes back to the queue below" {
  with_empty_room(() => {
    dial_in(["ann", "al", "bo", "cy"])
    _ = send("cy", "TOPIC Dates\nDONE\nTOPIC Leap seconds")
    _ = send("bo", "REPLY #1")
    _ = send("al", "QUESTION")
    expect send("bo", "CLOSE #2") == "ERR not_chair"
    _ = send("ann", "CLOSE #2")

    closed = "ENDED cy@core closed\nCLOSED #2 ann@acme"
    expect hear("al") == "{closed}\nDROPPED 4 #2\nFLOOR bo@bolt reply #1 120000"
    expect hear("bo") == "{closed}\nFLOOR bo@bolt reply #1 120000"
    expect send("ann", "CUT bo@bolt") == "OK\nENDED bo@bolt cut"
    expect send("ann", "CLOSE") == "ERR bad_argument"
  })
}

test "a request that races with the closing of its topic is refused or dropped, and never lost" {
  with_empty_room(() => {
    dial_in(["ann", "bo", "cy"])
    _ = send("cy", "TOPIC Dates")
    (so_far, _) = simulate(
      only: [],
      () => tasks.all(() => send("bo", "REPLY #1"), () => send("ann", "CLOSE #1")),
    )

    reply = hear_rest("bo", so_far)
    expect reply.ends_with(
      if reply.contains("OK 2") { "DROPPED 2 #1" } else { "ERR no_such_topic" }
    )
  })
}

test "a request that names no topic isn't about one that the room hasn't heard of yet" {
  with_empty_room(() => {
    dial_in(["ann", "bo", "cy"])
    _ = send("ann", "QUESTION")
    _ = send("bo", "TOPIC Dates")
    set_disk_fault(:full)
    wait(60s)
    set_disk_fault(:ok)
    expect send("cy", "REPLY").ends_with("FLOOR bo@bolt new_topic #1 180000\nOK 3")
    expect send("cy", "STATUS").ends_with("| topic #0 Agenda\n| waiting cy@core reply 3\nOK")
  })
}

test "closed topics count toward the depth of those above them" {
  with_regulars(() => {
    for _ in 0..32 { _ = send("bo", "TOPIC Zones\nDONE") }
    for id in 1..=31 { _ = send("ann", "CLOSE #{id}") }
    expect send("bo", "STATUS").lines().filter(line => line.starts_with("| topic "))
      == ["| topic #32 Zones", "| topic #0 Agenda"]
    expect send("bo", "TOPIC Dates\nTOPIC #0 Dates") == "ERR too_deep\nOK 33"
    expect send("ann", "CLOSE #32")
      == "OK\nCLOSED #32 ann@acme\nOPENED #33 #0 bo@bolt Dates\nFLOOR bo@bolt new_topic #33 180000"
  })
}

test "a latecomer can ask where the meeting has got to" {
  with_empty_room(() => {
    dial_in(["ann"])
    _ = send("ann", "TOPIC Dates\nDONE")
    close("ann")
    dial_in(["bo"])
    expect send("bo", "STATUS") == "| present bo@bolt\n| topic #1 Dates\n| topic #0 Agenda\nOK"
  })
}

// ## Bars

// Bo has the floor on #1.
fn discuss_dates() {
  dial_in(everyone)
  _ = news_of("bo", "TOPIC Dates", everyone)
}

test "a bar ends the member's point of order, and they can't raise another" {
  with_empty_room(() => {
    discuss_dates()
    ms = ms_after("PAUSED bo@bolt ", news_of("cy", "ORDER", everyone))
    news = "BARRED cy@core ann@acme\nENDED cy@core cut\nRESUMED bo@bolt {ms}"
    expect send("ann", "BAR cy@core") == "OK\n{news}"
    expect send("cy", "ORDER") == "{news}\nERR barred"
    expect hear("al") == news
    expect minutes_for("ann").ends_with("""
      |     T cy@core raised a point of order
      |     T ann@acme barred cy@core from points of order
      |     T cy@core was stopped by the chair
      |     T bo@bolt resumed
      OK
      """)
  })
}

test "a bar removes the member's waiting point of order, and leaves their other requests" {
  with_empty_room(() => {
    discuss_dates()
    _ = send("al", "ORDER")
    expect send("cy", "ORDER\nREPLY").ends_with("OK 3\nOK 4")
    _ = send("ann", "BAR cy@core")
    expect hear("cy") == "BARRED cy@core ann@acme"

    status = send("ann", "STATUS")
    expect status.contains("| present di@dyn\n| barred cy@core\n| speaking al@acme ")
    expect status.lines().filter(line => line.contains("waiting")) == ["| waiting cy@core reply 4"]
    expect send("al", "DONE").contains("ENDED al@acme done\nRESUMED bo@bolt ")
    expect send("bo", "DONE").ends_with("FLOOR cy@core reply #1 120000")
  })
}

test "BAR is for chairs, and of members who aren't, and leaves a turn of another kind alone" {
  with_empty_room(() => {
    discuss_dates()
    expect send("bo", "BAR cy") == "ERR bad_argument"
    expect send("bo", "BAR {each("cy@core", "zed@zinc", "ann@acme")}") == "ERR not_chair"
    expect send("ann", "BAR\nBAR cy@core now") == "ERR bad_argument\nERR bad_argument"
    expect send("ann", "BAR zed@zinc") == "ERR no_such_member"
    expect send("ann", "BAR ann@acme") == "ERR is_chair"
    expect send("ann", "BAR bo@bolt") == "OK\nBARRED bo@bolt ann@acme"
    expect send("ann", "BAR bo@bolt") == "ERR already_barred"
    expect send("bo", "ORDER\nSAY still here").ends_with("ERR barred\nOK\nSAID bo@bolt still here")
  })
}

test "a bar outlasts hang-ups and restarts, until a chair lifts it" {
  with_empty_room(() => {
    discuss_dates()
    close("cy")
    expect hear("ann") == "LEFT cy@core"
    expect send("ann", "BAR cy@core") == "OK\nBARRED cy@core ann@acme"
    restart(:crash)
    dial_in(["ann", "cy"])
    expect send("cy", "ORDER") == "ERR barred"

    expect send("cy", "UNBAR cy@core") == "ERR not_chair"
    expect send("ann", "UNBAR cy") == "ERR bad_argument"
    expect send("ann", "UNBAR {each("bo@bolt", "ann@acme", "zed@zinc")}") == "ERR not_barred"
    expect send("ann", "UNBAR cy@core") == "OK\nUNBARRED cy@core ann@acme"
    expect send("cy", "ORDER")
      == "UNBARRED cy@core ann@acme\nOK 2\nFLOOR cy@core point_of_order #1 30000"
    expect minutes_for("ann").contains("\n|     T ann@acme lifted the bar on cy@core\n")
  })
}

test "a bar stays, and can be lifted, once its member is a chair or no longer a member" {
  with_empty_room(() => {
    discuss_dates()
    _ = send("ann", "BAR bo@bolt\nBAR cy@core")
    restart(:crash, settings_for([cy], chairs: [cy]))
    _ = sign_in("phone", "cy")
    expect send("phone", "STATUS").contains("| barred bo@bolt\n| barred cy@core\n")
    expect send("phone", "ORDER\nBAR cy@core\nBAR bo@bolt")
      == "ERR barred\nERR is_chair\nERR no_such_member"
    expect send("phone", "UNBAR cy@core\nUNBAR bo@bolt")
      == "OK\nUNBARRED cy@core cy@core\nOK\nUNBARRED bo@bolt cy@core"
  })
}

// This runs with each fault at each write.
test "whatever fails, a bar holds if the room heard of it, and just if it's in the minutes" {
  with_empty_room(() => {
    discuss_dates()
    _ = send("cy", "ORDER")
    simulate(() => _ = send("ann", "BAR cy@core"))
    was_heard = hear("bo").contains("BARRED")

    restart(:power_loss)
    _ = sign_in("phone", "cy")
    is_barred = send("phone", "ORDER") == "ERR barred"
    expect is_barred == minutes_for("phone").contains("barred cy@core")
    if was_heard { expect is_barred }
  })
}

test "a point of order that races with a bar is refused or cut, and never keeps the floor" {
  with_empty_room(() => {
    discuss_dates()
    simulate(only: [], () => {
      _ = tasks.all(() => send("cy", "ORDER\nDONE\nORDER"), () => send("ann", "BAR cy@core"))
    })

    wait(1s)
    status = send("al", "STATUS").cut_text("| barred cy@core\n").1 else panic("not barred")
    expect members_listed(status) == Set.of(["bo@bolt"]) and status.starts_with("| speaking")
  })
}

// ## Minutes

test "the minutes are nested by topic" {
  with_empty_room(() => {
    dial_in(["ann", "al", "bo", "cy"])
    _ = send("cy", "TOPIC Dates\nSAY Use ISO 8601.\nDONE")
    _ = send("bo", "TOPIC Leap seconds\nSAY They matter.")
    _ = send("al", "QUESTION #1\nTOPIC Never heard\nORDER\nSAY Out of scope.\nDONE")
    _ = send("ann", "TOPIC #0 Money\nCLOSE #2")
    _ = send("al", "SAY Which edition?")
    wait(1m)
    _ = send("ann", "CLOSE #1")
    expect minutes_for("cy") == """
      | Attendance
      |   acme, 1m00s on the floor: al, ann
      |   bolt, 0m00s on the floor: bo
      |   core, 0m00s on the floor: cy
      | #0 Agenda
      |   #1 Dates
      |     T cy@core raised the topic
      |       cy@core: Use ISO 8601.
      |     #2 Leap seconds
      |       T bo@bolt raised the topic
      |         bo@bolt: They matter.
      |       T bo@bolt was interrupted
      |       T al@acme raised a point of order
      |         al@acme: Out of scope.
      |       T bo@bolt resumed
      |       T bo@bolt was stopped by the chair
      |       T ann@acme closed the topic
      |         al@acme was still waiting
      |     T al@acme asked a clarifying question
      |       al@acme: Which edition?
      |     T al@acme ran out of time
      |     T ann@acme closed the topic
      |   #3 Money
      |     T ann@acme raised the topic
      OK
      """
  })
}

test "a turn that a shutdown cut short is minuted as ending then, and its time is counted" {
  with_empty_room(() => {
    dial_in(["ann"])
    _ = send("ann", "REPLY")
    wait(100s)
    send_sigterm()
    wait(48h, jumps: 1)
    start_again()
    dial_in(["cy"])
    minutes = send("cy", "MINUTES")
    expect minutes.ends_with("|   2027-03-01T09:01:40Z ann@acme was disconnected\nOK")
    expect minutes.contains("acme, 1m40s on the floor")
  })
}

test "minutes of several pages have every line once, in order" {
  with_empty_room(() => {
    dial_in(["ann"])
    _ = send("ann", "TOPIC Counting\n" + List.filled_by(100, i => "SAY {i}").join("\n"))
    wait(5s)
    text = minutes_for("ann")
    expect text.lines().filter_map(line => line.cut_text("ann@acme: ").1?.to_int())
      == List.filled_by(100, i => i)
  })
}

// This runs many times, with a crash, a power loss, a full disk or a failed sync at each write.
test "whatever fails, what the room heard is in the minutes, and what was refused isn't" {
  with_empty_room(() => {
    dial_in(["ann", "bo"])
    _ = send("ann", "TOPIC Dates")
    reply = simulate(() => send("ann", "SAY Use ISO 8601."))
    was_heard = hear("bo").contains("Use ISO 8601.")

    restart(:power_loss)
    dial_in(["cy"])
    is_minuted = minutes_for("cy").contains("|       ann@acme: Use ISO 8601.")
    if was_heard or reply.starts_with("OK") { expect is_minuted }
    if reply.starts_with("ERR") { expect not is_minuted }
  })
}

// Each speech is like "#1 ann@acme: words", with the topic of the turn that it was part of.
fn speeches_heard(transcript: Str) -> List<Text> {
  var speeches = List<Text>(), topic_by_turn = List<Text>()  // A paused turn is below the holder's.
  for line in transcript.lines() {
    match line.words().list() {
      ["FLOOR", _, _, topic, _] => topic_by_turn.push(topic)
      ["ENDED", _, _] => _ = topic_by_turn.pop()
      ["SAID", member, words] => speeches.push("{topic_by_turn.last() else "?"} {member}: {words}")
      else => {}
    }
  }

  speeches
}

// Ann has the floor. Three members send five lines each, all at once, so some of those are refused.
const crosstalk: List<(Text, Text)> = [
  ("ann", "SAY a1\nSAY a2\nDONE\nREPLY\nSAY a3"),
  ("bo", "ORDER\nSAY b1\nDONE\nTOPIC Zones\nSAY b2"),
  ("al", "QUESTION\nSAY c1\nORDER\nSAY c2\nDONE"),
]

// Returns what each of them has been sent so far.
fn talk_over_each_other() -> List<Text> {
  replies = tasks.map(crosstalk, ((name, lines)) => send(name, lines))
  wait(1s)
  replies
}

fn whole_transcripts(so_far: [Text]) -> List<Text> {
  List.filled_by(so_far.size, i => hear_rest(crosstalk[i].0, so_far[i]))
}

fn is_reply(line: Str) -> Bool { line.starts_with("OK") or line.starts_with("ERR") }

test "when members talk over each other, all hear the same, and that's what is minuted" {
  with_empty_room(() => {
    dial_in(everyone)
    opening = news_of("ann", "TOPIC Dates", everyone)
    transcripts = whole_transcripts(simulate(only: [], () => talk_over_each_other()))

    room = hear("cy")
    for transcript in transcripts {
      expect transcript.lines().count(line => is_reply(line)) == 5
      expect transcript.lines().filter(line => not is_reply(line)).join("\n") == room
    }

    heard = speeches_heard("{opening}\n{room}")
    expect not heard.is_empty() and speeches_minuted(minutes_for("cy")) == heard
  })
}

// This too runs with each fault at each write. A crash may come between saving words and sending
// them, so the minutes may have more than was heard.
test "whatever fails in a busy meeting, what anyone heard is minuted once, in order and in place" {
  with_empty_room(() => {
    dial_in(everyone)
    opening = news_of("ann", "TOPIC Dates", everyone)
    transcripts = whole_transcripts(simulate(() => talk_over_each_other())) + [hear("cy")]

    restart(:power_loss)
    dial_in(["cy"])
    minuted = speeches_minuted(minutes_for("cy"))
    expect Set.of(minuted).size == minuted.size
    for transcript in transcripts {
      heard = speeches_heard("{opening}\n{transcript}")
      expect minuted.first_items(heard.size) == heard
    }
  })
}

test "minutes that are sent while someone speaks hold just what was heard before them" {
  with_empty_room(() => {
    dial_in(["ann", "bo"])
    speech = List.filled_by(40, i => "SAY {i}")
    _ = send("ann", "TOPIC Counting\n" + speech[..34].join("\n"))
    wait(5s)
    (reply, _) = simulate(
      only: [],
      () => tasks.all(() => send("bo", "MINUTES"), () => send("ann", speech[34..].join("\n"))),
    )

    transcript = hear_rest("bo", reply)
    (before, listing) = transcript.cut_text("| Attendance\n")
    (minutes, _) = (listing else "").cut_text("\nOK")
    expect minutes.lines().all(line => line.starts_with("| "))
    expect speeches_minuted(minutes) == speeches_heard(before)
    expect speeches_heard(transcript) == List.filled_by(40, i => "#1 ann@acme: {i}")
  })
}

// ## Secrets

test "no token is sent, logged or saved, even one that's wrong or out of place" {
  with_empty_room(() => {
    since = checkpoint()
    (token, guess) = (token_of("ann"), "{token_of("bo")}x")
    var sent = sign_in("cy", "cy")
    for i, line in [token, "HELLO {guess}", "HELLO {token} {token}", "SAY {token}"] {
      sent += send("stranger {i}", line)
    }

    sent += send("ann", "HELLO {token}\nHELLO {token}\n{token}\nCUT {token}\nTOPIC Dates")
    sent += send("phone", "HELLO {token}\nSAY a-public-remark") + hear("ann")
    set_disk_fault(:full)
    sent += sign_in("bo", "bo")
    set_disk_fault(:ok)
    sent += send("cy", "STATUS\nMINUTES")

    // These show that the searches below look in the right places.
    expect sent.contains("a-public-remark") and count_writes_containing("a-public-remark") > 0
    expect since.places_reached("can't save a change") == [:log]

    common_part = token_of("")
    expect not sent.contains(common_part) and not since.output().contains(common_part)
    expect count_writes_containing(common_part) == 0
    expect since.places_reached(common_part) == []
  })
}

test "a title that never gets the floor isn't sent, logged or saved, however its request ends" {
  with_empty_room(() => {
    since = checkpoint()
    dial_in(["ann", "bo", "cy"])
    _ = send("cy", "TOPIC Dates")
    expect send("bo", "TOPIC Merger").ends_with("OK 2")
    var sent = send("ann", "STATUS\nMINUTES")

    // A right guess is treated like any other.
    expect send("ann", "TOPIC Merger\nWITHDRAW 3\nWITHDRAW 2") == "OK 3\nOK\nERR no_such_request"
    match each("withdraw", "close", "hang up", "crash") {
      "withdraw" => sent += send("bo", "WITHDRAW 2")
      "close" => sent += send("ann", "CLOSE #1")
      "hang up" => close("bo")
      else => restart(:crash)
    }

    wait(5m)
    sent += hear("ann") + send("latecomer", "HELLO {token_of("al")}\nSTATUS\nMINUTES")
    expect sent.contains("| waiting bo@bolt new_topic 2") and not sent.contains("Merger")
    expect since.places_reached("Merger") == [] and count_writes_containing("Merger") == 0
  })
}

// ## Trouble

test "a member who floods the room is slowed down, and can still be interrupted" {
  with_empty_room(() => {
    dial_in(["ann", "bo"])
    _ = send("ann", "REPLY\n" + "SAY again\n".repeat(400))
    wait(2s)
    heard = send("bo", "ORDER")
    expect 200 <= heard.count("SAID ann@acme again") <= 260
    expect heard.ends_with("FLOOR bo@bolt point_of_order #0 30000")
  })
}

test "a line of speech doesn't cost a write of the queues" {
  with_empty_room(() => {
    dial_in(["ann", "bo"])
    _ = send("ann", "REPLY")
    _ = send("bo", "TOPIC Merger")
    writes = count_writes_containing("Merger")
    for _ in 0..10 { _ = send("ann", "SAY hello") }
    expect count_writes_containing("Merger") == writes
  })
}

test "a member who stops reading holds up nobody, and misses nothing" {
  with_empty_room(() => {
    dial_in(["ann", "bo"])
    speech = List.filled_by(100, i => "{i.zero_pad(3)}{"x".repeat(997)}")
    _ = send("ann", "REPLY")
    for words in speech {
      expect send("ann", "SAY {words}") == "OK\nSAID ann@acme {words}"
    }

    expect hear("bo").lines()[1..].join("\n")
      == speech.map(words => "SAID ann@acme {words}").join("\n")
  })
}

test "a member who is partway through a line that's too long still hears the room" {
  with_empty_room(() => {
    dial_in(["ann", "bo"])
    _ = write_bytes("bo", "SAY {"x".repeat(3_000)}", 100ms)
    _ = send("ann", "REPLY\nSAY hello")
    expect hear("bo") == "FLOOR ann@acme reply #0 120000\nSAID ann@acme hello"
  })
}

type PieceSize = Int where 1 <= it <= 5_000

// Bo's line is all spaces until its last word, so any tail of it would pass for a command.
test "however a line is cut up, its sender hears the room meanwhile, and gets one reply" (
  sizes: [PieceSize; 3],
) {
  with_empty_room(() => {
    dial_in(["ann", "bo"])
    _ = send("ann", "REPLY")
    skip_news(["bo"])
    for size in sizes {
      expect write_bytes("bo", " ".repeat(size), 100ms).bytes() == ""
      _ = send("ann", "SAY {size}")
      expect hear("bo") == "SAID ann@acme {size}"
    }

    fits = sizes.sum(size => Int(size)) + "REPLY".size <= 2_048
    expect send("bo", "REPLY\nDONE")
      == "{if fits { "OK 2" } else { "ERR bad_text" }}\nERR not_your_floor"
  })
}

test "a connection that's replaced is closed, whatever it has left unfinished" (size: PieceSize) {
  with_empty_room(() => {
    dial_in(["bo"])
    _ = write_bytes("bo", "x".repeat(size), 100ms)
    _ = sign_in("phone", "bo")
    goodbye = write_bytes("bo", "", 1s)
    expect goodbye.bytes() == "BYE replaced\n" and goodbye.is_closed()
  })
}

test "words that can't be saved aren't heard, and the meeting goes on once they can be" {
  with_empty_room(() => {
    dial_in(["ann", "bo"])
    _ = send("ann", "QUESTION")
    _ = send("bo", "REPLY")
    skip_news(["ann"])
    set_disk_fault(:full)
    expect send("ann", "SAY lost") == "ERR not_saved"
    wait(70s)
    expect hear("bo") == ""

    set_disk_fault(:ok)
    wait(5s)
    expect hear("bo") == "ENDED ann@acme time\nFLOOR bo@bolt reply #0 120000"
  })
}

// The queues are only in memory, so the store can't get them back from the disk.
test "a change that can't be saved leaves the queues as they were" {
  with_empty_room(() => {
    dial_in(["ann", "al", "bo", "cy"])
    _ = send("cy", "TOPIC Dates")
    _ = send("al", "REPLY")
    _ = send("bo", "TOPIC Merger")
    set_disk_fault(each(:full, :error))
    _ = send("ann", each("QUESTION", "CLOSE #1"))
    wait(5s)
    set_disk_fault(:ok)
    wait(5s)
    expect send("cy", "STATUS")
      .contains("Dates\n| waiting al@acme reply 2\n| waiting bo@bolt new_topic 3\n| topic #0")
  })
}

test "a member who hangs up while the disk is failing loses their turn and requests once it works" {
  with_empty_room(() => {
    dial_in(["ann", "bo"])
    _ = send("ann", "REPLY\nTOPIC Merger")
    _ = send("bo", "REPLY")
    set_disk_fault(each(:full, :error))
    close("ann")
    wait(5s)
    expect hear("bo") == ""

    set_disk_fault(:ok)
    wait(5s)
    expect hear("bo") == "LEFT ann@acme\nENDED ann@acme left\nFLOOR bo@bolt reply #0 120000"
    expect send("bo", "DONE") == "OK\nENDED bo@bolt done"
  })
}

// This runs with each fault at each write.
test "whatever fails as members come and go, the meeting doesn't wait for anyone who has gone" {
  with_empty_room(() => {
    dial_in(["ann", "bo"])
    _ = send("ann", "REPLY\nTOPIC Merger")
    _ = send("bo", "ORDER\nQUESTION")
    simulate(() => {
      _ = tasks.all(
        () => sign_in("phone", "ann"),
        () => send("al", "HELLO {token_of("al")}\nREPLY"),
        () => close("bo"),
      )

      for connection in ["ann", "phone", "al"] { close(connection) }
      wait(1s)
    })

    wait(10s)
    dial_in(["cy"])
    expect members_listed(send("cy", "STATUS")) == Set.of(["cy@core"])
  })
}

test "a member who is on the line can fetch the minutes while the disk is full" {
  with_empty_room(() => {
    dial_in(["ann"])
    _ = send("ann", "TOPIC Dates\nSAY Use ISO 8601.")
    set_disk_fault(:full)
    expect send("ann", "SAY lost") == "ERR not_saved"
    expect minutes_for("ann").ends_with("ann@acme: Use ISO 8601.\nOK")

    // Joining has to be recorded, and this disk takes no write at all, even from the store's
    // reserve.
    expect sign_in("bo", "bo") == "BYE down"
  })
}
