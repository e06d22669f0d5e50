// Tests bars on points of order.
import tasks
import server/scenarios { close, wait }
import ../cast { cy }
import ./helpers {
  dial_in, everyone, hear, members_listed, minutes_for, ms_after, news_of, restart, send,
  settings_for, sign_in, with_empty_room,
}

with scenarios

// Bo has the floor on #1.
fn discuss_dates() {
  dial_in(everyone)
  _ = news_of("bo", "TOPIC Dates", everyone)
}

test "a bar ends the member's point of order, and they can't raise another" {
  with_empty_room(() => {
    discuss_dates()
    ms = ms_after("PAUSED bo@bolt ", news_of("cy", "ORDER", everyone))
    news = "BARRED cy@core ann@acme\nENDED cy@core cut\nRESUMED bo@bolt {ms}"
    expect send("ann", "BAR cy@core") == "OK\n{news}"
    expect send("cy", "ORDER") == "{news}\nERR barred"
    expect hear("al") == news
    expect minutes_for("ann").ends_with("""
      |     T cy@core raised a point of order
      |     T ann@acme barred cy@core from points of order
      |     T cy@core was stopped by the chair
      |     T bo@bolt resumed
      OK
      """)
  })
}

test "a bar removes the member's waiting point of order, and leaves their other requests" {
  with_empty_room(() => {
    discuss_dates()
    _ = send("al", "ORDER")
    expect send("cy", "ORDER\nREPLY").ends_with("OK 3\nOK 4")
    _ = send("ann", "BAR cy@core")
    expect hear("cy") == "BARRED cy@core ann@acme"

    status = send("ann", "STATUS")
    expect status.contains("| present di@dyn\n| barred cy@core\n| speaking al@acme ")
    expect status.lines().filter(line => line.contains("waiting")) == ["| waiting cy@core reply 4"]
    expect send("al", "DONE").contains("ENDED al@acme done\nRESUMED bo@bolt ")
    expect send("bo", "DONE").ends_with("FLOOR cy@core reply #1 120000")
  })
}

test "BAR is for chairs, and of members who aren't, and leaves a turn of another kind alone" {
  with_empty_room(() => {
    discuss_dates()
    expect send("bo", "BAR cy") == "ERR bad_argument"
    expect send("bo", "BAR {each("cy@core", "zed@zinc", "ann@acme")}") == "ERR not_chair"
    expect send("ann", "BAR\nBAR cy@core now") == "ERR bad_argument\nERR bad_argument"
    expect send("ann", "BAR zed@zinc") == "ERR no_such_member"
    expect send("ann", "BAR ann@acme") == "ERR is_chair"
    expect send("ann", "BAR bo@bolt") == "OK\nBARRED bo@bolt ann@acme"
    expect send("ann", "BAR bo@bolt") == "ERR already_barred"
    expect send("bo", "ORDER\nSAY still here").ends_with("ERR barred\nOK\nSAID bo@bolt still here")
  })
}

test "a bar outlasts hang-ups and restarts, until a chair lifts it" {
  with_empty_room(() => {
    discuss_dates()
    close("cy")
    expect hear("ann") == "LEFT cy@core"
    expect send("ann", "BAR cy@core") == "OK\nBARRED cy@core ann@acme"
    restart(:crash)
    dial_in(["ann", "cy"])
    expect send("cy", "ORDER") == "ERR barred"

    expect send("cy", "UNBAR cy@core") == "ERR not_chair"
    expect send("ann", "UNBAR cy") == "ERR bad_argument"
    expect send("ann", "UNBAR {each("bo@bolt", "ann@acme", "zed@zinc")}") == "ERR not_barred"
    expect send("ann", "UNBAR cy@core") == "OK\nUNBARRED cy@core ann@acme"
    expect send("cy", "ORDER")
      == "UNBARRED cy@core ann@acme\nOK 2\nFLOOR cy@core point_of_order #1 30000"
    expect minutes_for("ann").contains("\n|     T ann@acme lifted the bar on cy@core\n")
  })
}

test "a bar stays, and can be lifted, once its member is a chair or no longer a member" {
  with_empty_room(() => {
    discuss_dates()
    _ = send("ann", "BAR bo@bolt\nBAR cy@core")
    restart(:crash, settings_for([cy], chairs: [cy]))
    _ = sign_in("phone", "cy")
    expect send("phone", "STATUS").contains("| barred bo@bolt\n| barred cy@core\n")
    expect send("phone", "ORDER\nBAR cy@core\nBAR bo@bolt")
      == "ERR barred\nERR is_chair\nERR no_such_member"
    expect send("phone", "UNBAR cy@core\nUNBAR bo@bolt")
      == "OK\nUNBARRED cy@core cy@core\nOK\nUNBARRED bo@bolt cy@core"
  })
}

// This runs with each fault at each write.
test "whatever fails, a bar holds if the room heard of it, and just if it's in the minutes" {
  with_empty_room(() => {
    discuss_dates()
    _ = send("cy", "ORDER")
    simulate(() => _ = send("ann", "BAR cy@core"))
    was_heard = hear("bo").contains("BARRED")

    restart(:power_loss)
    _ = sign_in("phone", "cy")
    is_barred = send("phone", "ORDER") == "ERR barred"
    expect is_barred == minutes_for("phone").contains("barred cy@core")
    if was_heard { expect is_barred }
  })
}

test "a point of order that races with a bar is refused or cut, and never keeps the floor" {
  with_empty_room(() => {
    discuss_dates()
    simulate(only: [], () => {
      _ = tasks.all(() => send("cy", "ORDER\nDONE\nORDER"), () => send("ann", "BAR cy@core"))
    })

    wait(1s)
    status = send("al", "STATUS").cut_text("| barred cy@core\n").1 else panic("not barred")
    expect members_listed(status) == Set.of(["bo@bolt"]) and status.starts_with("| speaking")
  })
}
