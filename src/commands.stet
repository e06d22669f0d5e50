// Carries out a member's commands. Nothing here waits.
import ./events { agenda, LimitMs, Topic, TopicId, Turn }
import ./floor { Action, Floor, Waiter }
import ./member { Member }
import ./protocol
import ./state { Attendee, Session, State }

const max_repeated_notices = 20

// Returns the reply.
pub fn act(edit state: State, session: Session, action: Action, at: Moment) -> Text {
  state.act(session, action, at) catch reason { return "ERR {reason.name}" }
  match action {
    :ask(_) => "OK {state.floor().last_ticket}"
    :list(_, _) => "OK {state.floor().last_item}"
    else => "OK"
  }
}

// What a member who signs in now may have missed on the line that they're replacing. One who was
// absent has no notices and no turn.
pub fn reminders(state: State, member: Member) -> List<Text> {
  var lines = state.latest_notices(member, max_repeated_notices)
    .filter_map(notice => protocol.announce(notice, member))
  if state.floor().holder is some(turn) and turn.member == member {
    lines.push("HOLDING {turn.kind.name} #{turn.topic} {turn.ms_left}")
  }

  lines
}

// Who is here, who is barred, the limit, the items, who is speaking, and each queue from the top of
// the stack down.
pub fn status(state: State, now_ms: Int) -> List<Text> {
  charged = state.floor_at(now_ms)
  presence_lines(state.attendees.all().to_list())
    + state.floor().barred.sorted().map(member => "barred {member}")
    + limit_lines(state.floor().limit)
    + item_lines(charged)
    + turn_lines(state.floor().holder, state.deadline_ms(), state.floor().paused, now_ms)
    + topic_lines(state.floor().stack, charged.waiters())
}

fn presence_lines(attendees: [(Member, Attendee)]) -> List<Text> {
  attendees.filter(it => it.1.joined_at is not none).map(it => "present {it.0}")
}

fn limit_lines(limit: LimitMs?) -> List<Text> {
  if limit is some(ms) { ["limit {ms}"] } else { [] }
}

fn item_lines(floor: Floor) -> List<Text> {
  var lines = List<Text>()
  if floor.under_way is some(item) {
    lines.push("item {item.number} #{item.topic} {item.ms_left} {item.title}")
  }

  lines + floor.upcoming.map(item => "upcoming {item.number} {item.ms} {item.title}")
}

fn turn_lines(holder: Turn?, deadline_ms: Int?, paused: Turn?, now_ms: Int) -> List<Text> {
  var lines = List<Text>()
  if holder is some(turn) and deadline_ms is some(deadline) {
    // The time may be up, and the end of the turn still on its way to the disk.
    ms_left = max(deadline - now_ms, 0)
    lines.push("speaking {turn.member} {turn.kind.name} #{turn.topic} {ms_left}")
  }

  if paused is some(turn) {
    lines.push("paused {turn.member} {turn.kind.name} #{turn.topic} {turn.ms_left}")
  }

  lines
}

fn topic_lines(stack: [Topic], waiters: [Waiter]) -> List<Text> {
  var lines = queue_lines(waiters, none)
  for topic in reverse stack {
    lines.push("topic #{topic.id} {topic.title}")
    lines += queue_lines(waiters, topic.id)
  }

  lines + ["topic #{agenda} Agenda"] + queue_lines(waiters, agenda)
}

// The points of order if `topic` is none. They're in the order that they'd be called now.
fn queue_lines(waiters: [Waiter], topic: TopicId?) -> List<Text> {
  waiters
    .filter(waiter => waiter.topic == topic)
    .sorted_by(waiter => waiter.place)
    .map(waiter => "waiting {waiter.member} {waiter.kind.name} {waiter.ticket}")
}
