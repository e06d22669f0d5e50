# Reviews

## 2027-01-07, after the limit on turns (2068b2c)

### Bug: a server that's stopping gives the floor to a member whom it has hung up on
It needs a turn to run out during the few seconds for which a busy connection holds up a shutdown.

**Input.** Ann is the chair, and Ann, Bo, Cy and Di are signed in.
1. Bo sends `REPLY` and has the floor. Cy sends `TOPIC Secret` and waits. Ann sends `LIMIT 1s`.
2. Bo pastes 260 lines of `SAY xxx`.
3. 0.2 seconds later, send the server SIGTERM. Cy gets `BYE shutdown` at once, and has heard no `OPENED` or `FLOOR` for that topic.
4. Start the server again on the same data, and ask for MINUTES and STATUS.

**The right answer.** Cy was off the line before Bo's turn ended, and never had the floor. NOTES.md says that a restart counts as everyone hanging up, that a member who hangs up loses their requests, and that a title that never got the floor isn't in the minutes (see rule 8 too). So `Secret` should appear nowhere, core should have no time, and only `#0` should be open. That's just what happens without step 2.

**What it did.** The minutes publish Cy's title and record a turn that never took place. They charge core for it, which counts against core in later queues. The meeting resumes with `#1 Secret` as its current topic, which holds the queue on `#0` until a chair closes it.

    |   core, 0m01s on the floor: cy
    ...
    |   2027-01-07T07:14:19Z bo@bolt ran out of time
    |   #1 Secret
    |     2027-01-07T07:14:19Z cy@core raised the topic
    |     2027-01-07T07:14:20Z cy@core ran out of time

The same happens if, in place of step 2, Di sends `STA` with no line end. It also happens with no LIMIT, under `--reply-time 1s`.

### For the owner to decide
Each of these was seen, and follows README.md or NOTES.md.
- **A paused turn escapes LIMIT** (the open question in NOTES.md). Bo sent `TOPIC Zones`, Cy `ORDER`, Ann `LIMIT 3s` and Cy `DONE`. The room heard `RESUMED bo@bolt 180000`. SPEC.md asks for that, but the ticket wants nobody to run on under the old lengths. It's likely to come up, since a point of order is how a member would ask for a limit, and nothing tells the chair to send LIMIT again.
- **One member can keep every reply waiting.** Bo sent a new `QUESTION` during each of his own questions, and had six turns running while Cy's `REPLY` waited. Questions go first whatever an organization has spoken, so LIMIT, CUT and BAR didn't get Cy the floor.
- **A crash forgets the time since the last saved change.** Bo held the floor silently for 5 seconds of a 10-second item, and the server was killed. The item came back with 9,999 ms, and bolt with no time.
- **Closed topics count toward the depth.** Raise each topic under the last, and then close the last. The 33rd gets `too_deep`, though only one topic is open above `#0`.

### What else was tried, with no bug found
All of it was on the built server.
- LIMIT's arguments and refusals, and LIMIT with a point of order, an expired item, a redial, a kill and a shutdown.
- Lines around the limits of 1,000 and 2,048 bytes, emoji, Persian and Hebrew, control characters, speech that looks like a reply or like HTTP, and a line cut off by a hang-up.
- 300 wrong tokens and then a right one, and repeated names and tokens in MEMBERS.
- 20 members sending random commands at once for 40 seconds, and then a kill. All heard the same, no turn began above the limit, each paused turn resumed with its time, and all 617 lines of speech were minuted under their topics.
- Data that's reached by a link, in use by another server, replaced while in use, or cut short. A journal that's cut mid-line loses what followed, with a line in the log, and an emptied one is refused.
- 500 members with 10,000 requests, which took 50 seconds to queue. A CLOSE of them all took 0.6 seconds, and other commands under 0.1. With 57 MB of speech, a restart took 1.2 seconds and MINUTES 0.4, with no line lost.

## 2027-01-07, a second look at the same code (734df89)

### Bug: the minutes put words that were spoken on #0 under an item
It needs a chair to send BEGIN while someone has the floor on `#0`. That's likely as a meeting starts, as when a point of order asks the chair to get on with the agenda.

**Input.** Ann is the chair, and Ann, Bo and Cy are signed in.
1. Ann sends `ITEM 10m Budget`.
2. Bo sends `REPLY`, has the floor on `#0`, and sends `SAY Before we start:`.
3. Ann sends `BEGIN 1`. Bo's turn goes on, and he sends `SAY I object to this.` and `DONE`.
4. Cy sends `REPLY`, `SAY I move that we adopt the budget.` and `DONE`.
5. Ann sends `CLOSE #1` and `MINUTES`.

**The right answer.** Both of Bo's lines are under `#0`, and can be seen to belong to his turn there. NOTES.md says that a turn on `#0` goes on through a BEGIN and is "minuted under #0", and rule 7 says that whatever the room heard is in the minutes under its topic.

**What it did.** Bo's second line is the last line of `#1 Budget`, indented just as that item's own entries are, with nothing to say that it belongs to `#0`. So the minutes have him objecting to Cy's motion after the item closed, though he spoke before Cy did and never had the floor on Budget. A line of speech has no time, so a reader can't tell.

    | #0 Agenda
    |   2027-01-07T07:41:08Z bo@bolt replied
    |     bo@bolt: Before we start:
    |   #1 Budget
    |     2027-01-07T07:41:08Z item 1 began
    |     2027-01-07T07:41:08Z cy@core replied
    |       cy@core: I move that we adopt the budget.
    |     2027-01-07T07:41:08Z ann@acme closed the topic
    |     bo@bolt: I object to this.

The same happens with `ORDER` in place of Bo's `REPLY`. It also came up in four of six random meetings, whose minutes were read as an outline, by their indentation.

### For the owner to decide
Each of these was seen.
- **Strangers can keep members out, though NOTES.md says that a newcomer who sends HELLO at once gets in.** The server had 1,024 file descriptors, which makes 704 slots. A client with no token opened 200 connections a second over loopback, sent `hi` and a line end on each, and then a byte four times a second. Di sent her HELLO at once, and got `BYE full` on 13 of 18 tries. With `HELLO nope` for `hi`, it was 12 of 18. She always got in if the strangers never finished a line. A member who was already signed in stayed on. This isn't counted as a bug, since it's the server library's way of holding off callers, but either it or that sentence should change.
- **When lines drop together, a member who has gone can be given the floor.** That's what a shared tunnel's failure would do, and it needs no shutdown, unlike the last review's bug. Bo had the floor, and Cy waited with `TOPIC Secret`. Bo's socket was closed, and Cy's straight after. The room heard `OPENED #1 #0 cy@core Secret` and `FLOOR cy@core`, and then `LEFT cy@core`. So the title was published, and its topic held up the queue on `#0`. It follows NOTES.md, by which a member is only absent from their LEFT.
- **Closing the server's terminal is a crash.** SIGHUP ended it with no `BYE`, and the two seconds since the last saved change were forgotten. Ctrl-C shuts it down properly.

### What else was tried, with no bug found
All of it was on the built server.
- Data from three earlier builds, from before bars, items and the limit, after both a kill and a shutdown. No line of the minutes was lost. Going back to each of them after a LIMIT is refused, with exit code 4.
- One data folder inside another, a copy made while in use, a file for a folder, and a restart with other members and another chair.
- Writes that fail while a turn and an item run out, a member hangs up and another redials. Nothing unsaved was relayed, and the meeting went on once writes worked.
- 15 kills while 41 members pasted commands and the journal was being rewritten, with the minutes checked at each restart. No line that was heard was lost or repeated.
- Six random meetings of 2,400 commands each, with items and restarts. Every topic was under its parent, and no speech was misplaced apart from the bug above.
- A server that's frozen for four seconds during a point of order.
- A connection that's silent before HELLO, a member who stops reading, a line left unfinished for nearly three minutes, a client that closes only its sending side, and a hang-up in the middle of a paste.
- Titles that begin with `#`, invisible text, odd numbers and times, odd turn lengths, and malformed MEMBERS, whose errors showed no token.
