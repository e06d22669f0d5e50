# Notes

## Open questions about the spec
- **Who may close a topic?** The spec doesn't say. Only a chair may, since anyone else could use it to silence the replies. A chair may also end a turn, which is the remedy for a point of order that isn't one.
- **What interrupts a speaker?** Only a point of order. A clarifying question waits, at the front of its topic's queue. One point of order doesn't interrupt another.
- **Does an interrupted speaker resume if their topic is closed meanwhile, or they hang up?** No. Their turn ends, and the room is told.
- **What is "spoken least"?** The time that an organization's members have held the floor in this meeting, for any reason. It only orders requests of the same kind.
- **What becomes of the topics above a closed one?** They stay open, with their queues.

## Rules that must always hold
1. Only the floor holder's words reach the room.
2. Points of order go first. After them come clarifying questions, then replies, then new topics.
3. An interrupted speaker resumes with exactly the time that they had left.
4. Among requests of one kind, the organization that has spoken least goes first.
5. Closing a topic tells everyone still waiting on it, and leaves other topics' queues untouched.
6. The floor is never left empty while someone is waiting to speak to the current topic.
7. Whatever the room heard is in the minutes, under its topic, even after a crash.
