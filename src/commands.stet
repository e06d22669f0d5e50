// Carries out a member's commands. Nothing here waits.
import ./events { agenda, TopicId }
import ./floor { Action, Floor }
import ./state { Session, State }

// Returns the reply.
pub fn act(edit state: State, session: Session, action: Action, at: Moment) -> Text {
  state.act(session, action, at) catch reason { return "ERR {reason.name}" }
  if action is :ask(_) { "OK {state.floor.last_ticket}" } else { "OK" }
}

// Who is here, who is speaking, and each queue from the top of the stack down.
pub fn status(state: State, now_ms: Int) -> List<Text> {
  var lines = List<Text>()
  for (member, attendee) in state.attendees.all().to_list() {
    if attendee.joined_at is not none { lines.push("present {member}") }
  }

  floor = state.floor
  if floor.holder is some(turn) and state.deadline_ms() is some(deadline) {
    // The time may be up, and the end of the turn still on its way to the disk.
    ms_left = max(deadline - now_ms, 0)
    lines.push("speaking {turn.member} {turn.kind.name} #{turn.topic} {ms_left}")
  }

  if floor.paused is some(turn) {
    lines.push("paused {turn.member} {turn.kind.name} #{turn.topic} {turn.ms_left}")
  }

  lines += queue_lines(floor, none)
  for topic in reverse floor.stack {
    lines.push("topic #{topic.id} {topic.title}")
    lines += queue_lines(floor, topic.id)
  }

  lines + ["topic #{agenda} Agenda"] + queue_lines(floor, agenda)
}

// These leave out a new topic's title, since its proposer doesn't have the floor.
fn queue_lines(floor: Floor, topic: TopicId?) -> List<Text> {
  floor.queue(topic)
    .map(request => "waiting {request.member} {request.purpose.kind().name} {request.ticket}")
}
