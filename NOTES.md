# Notes

## Open questions about the spec
- **Who may close a topic?** The spec doesn't say. Only a chair may, since anyone else could use it to silence the replies. A chair may also end a turn, which is the remedy for a point of order that isn't one.
- **What interrupts a speaker?** Only a point of order. A clarifying question waits, at the front of its topic's queue. One point of order doesn't interrupt another.
- **Does an interrupted speaker resume if their topic is closed meanwhile, or they hang up?** No. Their turn ends, and the room is told.
- **Can points of order be rationed?** The spec says that they go first, so they aren't. A member who keeps raising them can hold up the meeting, even if a chair cuts each one. Taking them out of MEMBERS needs a restart, which empties every queue. The alternative is a wait after a cut, or a way for a chair to remove a member.
- **What is "spoken least"?** The time that an organization's members have held the floor in this meeting, for any reason. It only orders requests of the same kind. So pasting 150 prepared lines costs almost nothing. The alternative is to count words too.
- **What becomes of the topics above a closed one?** They stay open, with their queues. The closed one still counts toward their depth, as it does in the minutes.
- **Should a member who dials in again be sent what they missed?** They aren't. If their old line had died unnoticed, a DROPPED that was sent on it is lost, and only STATUS shows that the request has gone. The alternative is for HELLO to say how much the member has heard.
- **Should one member's connections be limited?** They aren't. A member who keeps dialing in hundreds of times a second can fill the server's slots for as long as they go on, and others get `BYE full`. Strangers can't, and those on the line stay on. A limit could also refuse an honest redial.

## Rules that must always hold
1. Only the floor holder's words reach the room.
2. Points of order go first. After them come clarifying questions, then replies, then new topics.
3. An interrupted speaker resumes with exactly the time that they had left.
4. Among requests of one kind, the organization that has spoken least goes first.
5. Closing a topic tells everyone still waiting on it, and leaves other topics' queues untouched.
6. The floor is never left empty while someone is waiting to speak to the current topic.
7. Whatever the room heard is in the minutes, under its topic, even after a crash.
8. Nobody but its proposer learns a topic's title until it opens, and the token that a member signs in with is never sent on, logged or saved.

## Other rules
- A name and an organization each have 1 to 32 lower-case letters, digits, `-`, `.` or `_`. They come from MEMBERS, so nobody can pick an organization to move up the queue.
- A token is all that follows HELLO, and may have spaces inside it. That line, like any other, has at most 2,048 bytes.
- A connection that stays silent for 30 seconds before HELLO is closed, as is one that stops taking its output for a minute. A member who only listens can stay for any time.
- A member who hangs up loses their turn and their requests. One who dials in again before the old connection ends keeps them, and the old one is closed.
- A restart counts as everyone hanging up. The open topics, the minutes and each organization's time are kept. After a crash, a turn that was under way is minuted as ending with the last recorded event, and its time since the last saved command isn't counted.
- A request that names no topic is for the one that's current as the line is read. Another may open before the request is saved, and the room then hears of that before the reply.
- A latecomer isn't sent earlier events, and can ask for STATUS or MINUTES.
- The room isn't told of requests, but STATUS shows them, without their titles. A title that never got the floor isn't in the minutes either.
- The order of a queue in STATUS, and the organizations' times in MINUTES, count the current turn so far. So that order can change as the turn goes on.
- A command is judged when the server takes it up. Words that come after a turn's time is up are refused, even if the room hasn't yet been told that it ended.
- A line of speech has at most 1,000 bytes, and a title 200. Neither can be blank, or have a control character or a mark that changes the direction of text.
- A member can't wait twice with the same request, or with more than 20, though a point of order is allowed beyond that. The holder can't raise one.
- Topics nest at most 32 deep, and the agenda can't be closed.
- Closing a topic ends the turn of whoever is speaking to it. Points of order belong to no topic's queue, so they go on, and each is minuted under the topic that was current when it began.
- A member who sends more than 20 commands a second, after a burst of 200, is slowed down.
- While nothing can be saved, nothing is relayed, nobody can join, and the speaker's clock still runs. A hang-up takes effect within about a second of the disk's recovery. Until then that member can still be called.
