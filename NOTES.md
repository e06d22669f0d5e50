# Notes

## Rules that must always hold
1. Only the floor holder's words reach the room. An item's title is procedure, so it's public once a chair lists it.
2. Points of order go first. After them come clarifying questions, then replies, then new topics.
3. An interrupted speaker resumes with exactly the time that they had left.
4. Among requests of one kind, the organization that has spoken least goes first.
5. Closing a topic tells everyone still waiting on it, and leaves other topics' queues untouched.
6. The floor is never left empty while someone is waiting to speak to the current topic.
7. Whatever the room heard is in the minutes, under its topic, even after a crash.
8. Nobody but its proposer learns a proposed topic's title until it opens, and the token that a member signs in with is never sent on, logged or saved.
9. A member who redials to replace a dead line is told of every request that a closing took from them meanwhile.
10. One member's sign-ins never keep another member out. Nor do callers who were refused, whatever they go on sending.
11. A barred member never holds the floor, or waits, with a point of order. Everyone else's still go first.
12. While an item's time is used up, no turn begins but a point of order.
13. An item's clock never shortens a turn, running or paused.
14. A listed item stays upcoming, in order, until it opens or a chair strikes it.
15. No question, reply or new topic begins with more time than the limit.
16. LIMIT itself never ends or lengthens a turn, and takes no request out of a queue.
17. Read as an outline, the minutes put every line of speech under the topic of its turn.
18. Once the server is told to stop, no turn begins and no clock runs.
19. Nobody joins the queue for a question or a reply behind their own turn on that topic, unless that turn is a point of order.

## Other rules
- Only a chair may close a topic, end another's turn, set or lift a bar or the limit on turns, or list, strike, begin or extend an item.
- Only a point of order interrupts a speaker. A clarifying question waits, at the front of its topic's queue.
- A paused turn ends if its topic closes or its speaker hangs up, and the room is told.
- "Spoken least" is the time that an organization's members have held the floor in this meeting, for any reason. Words aren't counted.
- The topics above a closed one stay open, with their queues. The closed one still counts toward their depth, as it does in the minutes.
- A member can be barred while they're absent. A bar stays even if a restart makes its member a chair, or takes them out of MEMBERS. Any chair can still lift it, including that member.
- A name and an organization each have 1 to 32 lower-case letters, digits, `-`, `.` or `_`. They come from MEMBERS, so nobody can pick an organization to move up the queue.
- A token is all that follows HELLO, and may have spaces inside it. That line, like any other, has at most 2,048 bytes.
- A connection that stays silent for 30 seconds before HELLO is closed, as is one that stops taking its output for a minute. A member who only listens can stay for any time.
- A connection is nobody's until its HELLO arrives, so no member's limit covers it. If such connections fill the server, a newcomer who sends HELLO at once gets in, but one who delays may get `BYE full`.
- A caller who is refused is cut off at once. One who has gone on sending may get a reset, and miss their `BYE`. A first line that's too long gets no `BYE`.
- A member who hangs up loses their turn and their requests. One who dials in again before the old connection ends keeps them, and the old one is closed. If that one is too far behind to get to its `BYE replaced`, it's cut off after 5 to 10 seconds.
- A restart counts as everyone hanging up. The minutes, the items, the limit on turns and each organization's time are kept. So are the open topics, unless an item had expired: it ends, and the next opens. After a crash, a turn that was under way is minuted as ending with the last recorded event, and its time since the last saved command isn't counted.
- A shutdown is minuted at the time of the signal, however long the server then takes to exit. If a turn or an item had run out by then, and that wasn't saved yet, it's minuted as having run out, and nobody is called.
- A request that names no topic is for the one that's current as the line is read. Another may open before the request is saved, and the room then hears of that before the reply. If it closes meanwhile, even for lack of time, the request gets `no_such_topic`.
- A latecomer isn't sent earlier events, and can ask for STATUS or MINUTES.
- A member is absent from when the room hears their LEFT, or the server restarts. A sign-in before that is a redial, even if they had closed the old connection.
- Only BEGIN, or the end of an item, opens an item. Closing the last topic while none is under way opens nothing.
- A turn on #0 goes on through a BEGIN. It's minuted under #0, runs on the new item's clock, and keeps that item open if it expires.
- An item opens in the name of the chair who listed it, even if a restart has since taken away their chair or their membership.
- A running turn with exactly the limit left gets no `SHORTENED`. One with more is cut down even if the same limit was already set.
- A limit is minuted under the topic that's current, even if the turn that it shortens is on another.
- The `s` or `m` of a time is in lower case. An item's title has the limits of any other, and two items may share one.
- A line that's too long, or isn't UTF-8, gets `bad_text` before its command or arguments are looked at.
- Listing, striking and expiry aren't minuted, so a struck item isn't in the minutes at all.
- If the server is late to end a turn, the item's clock runs meanwhile, unless that turn was a point of order. If both have run out by then, the room hears of them in the order that they did, and nobody is called in between. The next item still gets its whole time.
- The room isn't told of requests, but STATUS shows them, without their titles. A title that never got the floor isn't in the minutes either.
- STATUS lists those present, and those barred, by the part of the name before the `@` and then by organization.
- The order of a queue in STATUS, and the organizations' times in MINUTES, count the current turn so far. So that order can change as the turn goes on.
- A command is judged when the server takes it up. Words that come after a turn's time is up are refused, even if the room hasn't yet been told that it ended.
- A line of speech has at most 1,000 bytes, and a title 200. Neither can be blank, or have a control character or a mark that changes the direction of text.
- A member can't wait twice with the same request, or with more than 20, though a point of order is allowed beyond that. The holder can't raise one.
- Topics nest at most 32 deep, and the agenda can't be closed.
- Closing a topic ends the turn of whoever is speaking to it. Points of order belong to no topic's queue, so they go on, and each is minuted under the topic that was current when it began.
- A member who sends more than 20 commands a second, after a burst of 200, is slowed down.
- While nothing can be saved, nothing is relayed, nobody can join, and the speaker's and the item's clocks still run. A hang-up takes effect within about a second of the disk's recovery. Until then that member counts as present, and can still be called.
