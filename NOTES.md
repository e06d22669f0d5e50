# Notes

## Rules that must always hold
1. Only the floor holder's words reach the room. An item's title is procedure, so it's public once a chair lists it.
2. Points of order go first, then clarifying questions, then replies, then new topics. Within each kind, the organization that has spoken least goes first.
3. The floor is never left empty while someone is waiting to speak to the current topic.
4. An interrupted speaker resumes with exactly the time that they had left.
5. Nobody joins the queue for a question or a reply behind their own turn on that topic, unless that turn is a point of order.
6. Closing a topic tells everyone still waiting on it, even a member who redials to replace a dead line, and leaves other topics' queues untouched.
7. A barred member never holds the floor, or waits, with a point of order.
8. An item's clock never shortens a turn, running or paused. While its time is used up, no turn begins but a point of order.
9. A listed item stays upcoming, in order, until it opens or a chair strikes it.
10. No question, reply or new topic begins with more time than the limit. LIMIT itself never ends or lengthens a turn, and takes no request out of a queue.
11. Whatever the room heard is in the minutes, even after a crash. Read as an outline, they put it under its topic, which for speech is the topic of its turn.
12. Nobody but its proposer learns a proposed topic's title until it opens.
13. The token that a member signs in with is never sent on, logged or saved.
14. One member's sign-ins never keep another member out. Nor do clients that were refused, whatever they go on sending.
15. Once the server is told to stop, no turn begins and no clock runs.

## Other rules
These are the ones that neither SPEC.md nor README.md gives.

### Members and connections
- A name and an organization each have 1 to 32 lower-case letters, digits, `-`, `.` or `_`.
- A token is all that follows HELLO, and may have spaces inside it.
- A connection is nobody's until its HELLO arrives, so no member's limit covers it. If such connections fill the server, a newcomer who sends HELLO at once gets in, but one who delays may get `BYE full`.
- A client that's refused is cut off at once. One that has gone on sending may get a reset, and miss its `BYE`. A first line that's too long gets no `BYE`.
- A member who only listens can stay for any time, but a connection that stops taking its output for a minute is closed.
- A replaced connection that's too far behind to get to its `BYE replaced` is cut off after 5 to 10 seconds.
- A member is absent from when the room hears their LEFT, or the server restarts. A sign-in before that is a redial, even if they had closed the old connection.
- A member who sends more than 20 commands a second, after a burst of 200, is slowed down.

### Commands
- A line has at most 2,048 bytes. One that's longer, or isn't UTF-8, gets `bad_text` before its command or arguments are looked at.
- A line of speech has at most 1,000 bytes, and the title of a topic or an item 200. Neither can be blank, or have a control character or a mark that changes the direction of text.
- The `s` or `m` of a time is in lower case.
- A command is judged when the server takes it up. Words that come after a turn's time is up are refused, even if the room hasn't yet been told that it ended.
- A request that names no topic is for the one that's current as the line is read. Another may open before the request is saved, and the room then hears of that before the reply. If it closes meanwhile, even for lack of time, the request gets `no_such_topic`.
- A member can't wait twice with the same request, or with more than 20, though a point of order is allowed beyond that. The holder can't raise one.

### Topics, bars and items
- "Spoken least" goes by the time that an organization's members have held the floor in this meeting, for any reason.
- Topics nest at most 32 deep, and the agenda can't be closed.
- The topics above a closed one stay open. The closed one still counts toward their depth, as it does in the minutes.
- A member can be barred while they're absent. A bar stays even if a restart makes its member a chair, or takes them out of MEMBERS. Any chair can still lift it, including that member.
- Two items may share a title.
- Closing the last topic while no item is under way opens none.
- An item still opens in the name of the chair who listed it if a restart has since taken away their chair or their membership.
- If the server is late to end a turn, the item's clock runs meanwhile, unless that turn was a point of order. If both have run out by then, the room hears of them in the order that they did, and nobody is called in between. The next item still gets its whole time.

### STATUS and the minutes
- STATUS lists those present, and those barred, by the part of the name before the `@` and then by organization.
- The order of a queue in STATUS, and the organizations' times in MINUTES, count the current turn so far. So that order can change as the turn goes on.
- A point of order is minuted under the topic that was current when it began. A limit is minuted under the one that's current, even if the turn that it shortens is on another.
- Listing, striking and expiry aren't minuted, so a struck item isn't in the minutes at all. Nor is a title that never got the floor.

### Stops and faults
- A shutdown is minuted at the time of the signal, however long the server then takes to exit. If a turn or an item had run out by then, and that wasn't saved yet, it's minuted as having run out.
- After a crash, a turn that was under way is minuted as ending with the last recorded event.
- While nothing can be saved, nothing is relayed, nobody can join, and the speaker's and the item's clocks still run. A hang-up takes effect within about a second of the disk's recovery. Until then that member counts as present, and can still be called.
