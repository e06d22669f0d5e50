// Tests that no token, and no title that's still waiting, gets out.
import server/scenarios { checkpoint, close, count_writes_containing, set_disk_fault, wait }
import ./helpers { dial_in, hear, restart, send, sign_in, token_of, with_empty_room }

with scenarios

test "no token is sent, logged or saved, even one that's wrong or out of place" {
  with_empty_room(() => {
    since = checkpoint()
    (token, guess) = (token_of("ann"), "{token_of("bo")}x")
    var sent = sign_in("cy", "cy")
    for i, line in [token, "HELLO {guess}", "HELLO {token} {token}", "SAY {token}"] {
      sent += send("stranger {i}", line)
    }

    sent += send("ann", "HELLO {token}\nHELLO {token}\n{token}\nCUT {token}\nTOPIC Dates")
    sent += send("phone", "HELLO {token}\nSAY a-public-remark") + hear("ann")
    set_disk_fault(:full)
    sent += sign_in("bo", "bo")
    set_disk_fault(:ok)
    sent += send("cy", "STATUS\nMINUTES")

    // These show that the searches below look in the right places.
    expect sent.contains("a-public-remark") and count_writes_containing("a-public-remark") > 0
    expect since.places_reached("can't save a change") == [:log]

    common_part = token_of("")
    expect not sent.contains(common_part) and not since.output().contains(common_part)
    expect count_writes_containing(common_part) == 0
    expect since.places_reached(common_part) == []
  })
}

test "a title that never gets the floor isn't sent, logged or saved, however its request ends" {
  with_empty_room(() => {
    since = checkpoint()
    dial_in(["ann", "bo", "cy"])
    _ = send("cy", "TOPIC Dates")
    expect send("bo", "TOPIC Merger").ends_with("OK 2")
    for _ in 0..10 { _ = send("cy", "SAY hello") }
    var sent = send("ann", "STATUS\nMINUTES")

    // A right guess is treated like any other.
    expect send("ann", "TOPIC Merger\nWITHDRAW 3\nWITHDRAW 2") == "OK 3\nOK\nERR no_such_request"
    match each("withdraw", "close", "hang up", "crash") {
      "withdraw" => sent += send("bo", "WITHDRAW 2")
      "close" => sent += send("ann", "CLOSE #1")
      "hang up" => close("bo")
      else => restart(:crash)
    }

    wait(5m)
    sent += hear("ann") + send("latecomer", "HELLO {token_of("al")}\nSTATUS\nMINUTES")
    expect sent.contains("| waiting bo@bolt new_topic 2") and not sent.contains("Merger")
    expect since.places_reached("Merger") == [] and count_writes_containing("Merger") == 0
  })
}
