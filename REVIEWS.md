# Reviews

## 2027-01-07, after the limit on turns (2068b2c)

### Bug: a server that's stopping gives the floor to a member whom it has hung up on
It needs a turn to run out during the few seconds for which a busy connection holds up a shutdown.

**Input.** Ann is the chair, and Ann, Bo, Cy and Di are signed in.
1. Bo sends `REPLY` and has the floor. Cy sends `TOPIC Secret` and waits. Ann sends `LIMIT 1s`.
2. Bo pastes 260 lines of `SAY xxx`.
3. 0.2 seconds later, send the server SIGTERM. Cy gets `BYE shutdown` at once, and has heard no `OPENED` or `FLOOR` for that topic.
4. Start the server again on the same data, and ask for MINUTES and STATUS.

**The right answer.** Cy was off the line before Bo's turn ended, and never had the floor. NOTES.md says that a restart counts as everyone hanging up, that a member who hangs up loses their requests, and that a title that never got the floor isn't in the minutes (see rule 8 too). So `Secret` should appear nowhere, core should have no time, and only `#0` should be open. That's just what happens without step 2.

**What it did.** The minutes publish Cy's title and record a turn that never took place. They charge core for it, which counts against core in later queues. The meeting resumes with `#1 Secret` as its current topic, which holds the queue on `#0` until a chair closes it.

    |   core, 0m01s on the floor: cy
    ...
    |   2027-01-07T07:14:19Z bo@bolt ran out of time
    |   #1 Secret
    |     2027-01-07T07:14:19Z cy@core raised the topic
    |     2027-01-07T07:14:20Z cy@core ran out of time

The same happens if, in place of step 2, Di sends `STA` with no line end. It also happens with no LIMIT, under `--reply-time 1s`.

### For the owner to decide
Each of these was seen, and follows README.md or NOTES.md.
- **A paused turn escapes LIMIT** (the open question in NOTES.md). Bo sent `TOPIC Zones`, Cy `ORDER`, Ann `LIMIT 3s` and Cy `DONE`. The room heard `RESUMED bo@bolt 180000`. SPEC.md asks for that, but the ticket wants nobody to run on under the old lengths. It's likely to come up, since a point of order is how a member would ask for a limit, and nothing tells the chair to send LIMIT again.
- **One member can keep every reply waiting.** Bo sent a new `QUESTION` during each of his own questions, and had six turns running while Cy's `REPLY` waited. Questions go first whatever an organization has spoken, so LIMIT, CUT and BAR didn't get Cy the floor.
- **A crash forgets the time since the last saved change.** Bo held the floor silently for 5 seconds of a 10-second item, and the server was killed. The item came back with 9,999 ms, and bolt with no time.
- **Closed topics count toward the depth.** Raise each topic under the last, and then close the last. The 33rd gets `too_deep`, though only one topic is open above `#0`.

### What else was tried, with no bug found
All of it was on the built server.
- LIMIT's arguments and refusals, and LIMIT with a point of order, an expired item, a redial, a kill and a shutdown.
- Lines around the limits of 1,000 and 2,048 bytes, emoji, Persian and Hebrew, control characters, speech that looks like a reply or like HTTP, and a line cut off by a hang-up.
- 300 wrong tokens and then a right one, and repeated names and tokens in MEMBERS.
- 20 members sending random commands at once for 40 seconds, and then a kill. All heard the same, no turn began above the limit, each paused turn resumed with its time, and all 617 lines of speech were minuted under their topics.
- Data that's reached by a link, in use by another server, replaced while in use, or cut short. A journal that's cut mid-line loses what followed, with a line in the log, and an emptied one is refused.
- 500 members with 10,000 requests, which took 50 seconds to queue. A CLOSE of them all took 0.6 seconds, and other commands under 0.1. With 57 MB of speech, a restart took 1.2 seconds and MINUTES 0.4, with no line lost.
