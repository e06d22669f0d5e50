// Tests what a member is told when they replace their connection.
import tasks
import server/scenarios { close, wait }
import ./helpers {
  dial_in, hear, hear_rest, minutes_for, ms_after, restart, send, sign_in, skip_news,
  with_empty_room,
}

with scenarios

// Bo has the floor on #1, and Cy is waiting to reply with ticket 2.
fn wait_to_reply() {
  dial_in(["ann", "al", "bo", "cy"])
  _ = send("bo", "TOPIC Dates")
  expect send("cy", "REPLY").ends_with("OK 2")
}

test "a member who redials is told that their topic closed, each time, and nobody else is" {
  with_empty_room(() => {
    wait_to_reply()
    _ = send("ann", "CLOSE #1")
    skip_news(["bo"])
    for connection in ["phone", "laptop"] {
      expect sign_in(connection, "cy") == "OK cy@core\nJOINED cy@core\nDROPPED 2 #1"
      expect hear("bo") == "JOINED cy@core"
    }

    expect minutes_for("ann").count("cy@core was still waiting") == 1
  })
}

test "a member who has been absent since their topic closed isn't told again" {
  with_empty_room(() => {
    wait_to_reply()
    _ = send("ann", "CLOSE #1")
    match each("hang up", "crash", "shutdown") {
      "hang up" => {
        close("cy")
        expect hear("ann") == "LEFT cy@core"
      }
      "crash" => restart(:crash)
      else => restart(:shutdown)
    }

    for connection in ["phone", "laptop"] {
      expect sign_in(connection, "cy") == "OK cy@core\nJOINED cy@core"
    }
  })
}

test "a member who redials is told that they hold the floor, and for how much longer" {
  with_empty_room(() => {
    wait_to_reply()
    _ = send("bo", "DONE")
    wait(2s)
    heard = sign_in("phone", "cy")
    ms = ms_after("HOLDING reply #1 ", heard)
    expect heard == "OK cy@core\nJOINED cy@core\nHOLDING reply #1 {ms}"
    expect 117_800 <= ms < 118_000  // `send` takes 200 ms.
    _ = send("phone", "SAY Agreed")
    expect hear("bo") == "JOINED cy@core\nSAID cy@core Agreed"
  })
}

test "a member who redials while they're interrupted isn't told that they hold the floor" {
  with_empty_room(() => {
    wait_to_reply()
    _ = send("bo", "DONE")
    _ = send("al", "ORDER")
    expect sign_in("phone", "cy") == "OK cy@core\nJOINED cy@core"
    _ = send("al", "DONE")
    expect hear("phone").starts_with("ENDED al@acme done\nRESUMED cy@core ")
  })
}

// The chair closes a topic on which Cy has this many requests, and then Cy's line has this fate.
type Closing { requests: RequestCount, fate: Fate }
type RequestCount = Int where 0 <= it <= 20
type Fate = stays | is_replaced | hangs_up | crashes

test "a redial repeats a member's own latest 20 notices since they were last absent" (
  closings: [Closing; 4],
) {
  with_empty_room(() => {
    dial_in(["ann", "bo", "cy"])
    var line = "cy", notices = List<Text>()
    for i, closing in closings {
      _ = send("ann", "TOPIC Dates")
      _ = send("bo", "REPLY")
      for n in 0..closing.requests {
        ticket = send(line, "TOPIC {n}").cut_text("OK ").1 else panic("refused")
        notices.push("DROPPED {ticket} #{i + 1}")
      }

      _ = send("ann", "CLOSE #{i + 1}")
      match closing.fate {
        :stays => continue
        :is_replaced => {}
        :hangs_up => {
          close(line)
          wait(1s)
          notices.clear()
        }
        :crashes => {
          restart(:crash)
          dial_in(["ann", "bo"])
          notices.clear()
        }
      }

      line = "line {i}"
      expect sign_in(line, "cy")
        == (["OK cy@core\nJOINED cy@core"] + notices.last_items(20)).join("\n")
    }
  })
}

test "a member who redials just as their topic closes is told once, whichever comes first" {
  with_empty_room(() => {
    wait_to_reply()
    (so_far, _) = simulate(
      only: [],
      () => tasks.all(() => sign_in("phone", "cy"), () => send("ann", "CLOSE #1")),
    )
    heard = hear_rest("phone", so_far)
    expect heard.starts_with("OK cy@core\nJOINED cy@core\n")
    expect heard.count("DROPPED") == 1 and heard.ends_with("DROPPED 2 #1")
  })
}
