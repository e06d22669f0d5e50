// Proves that a waiting topic's title makes no difference to what the floor does, until that topic
// opens. Nothing calls this code. src/privacy.stet does the same for the listings.
part of floor

import ../events { Event, Kind, Request, Topic, TopicId }
import ../member { Member }
import ../promises/allowed { is_allowed }
import ../promises/bars { is_objection_by }
import ../promises/clearing { clearing, left_in_line }
import ../promises/queues { has_distinct_tickets, notices_for, waits_on }
import ../promises/secrets { floors_look_alike, Proposal, queues_look_alike }
import ../refusal { Refusal }

pub type Change = act(Member, Action) | leave(Member) | pass_time(ms: Size, is_attended: Bool)

type Outcome = happened(Floor, List<Event>) | refused(Refusal)

// Both floors give the same events or the same refusal, and still differ in nothing else. So it
// holds of the next change too, and so on until the topic opens.
pub fn change_hides_title(a: Floor, b: Floor, secret: Proposal, change: Change) -> ProofOnly<Bool>
    fails nothing {
  proved require floors_look_alike(a, b, secret),
    has_distinct_tickets(a),
    not is_proposing(change, secret)
  claim result

  (half_a, half_b) = (before_going_on(a, change), before_going_on(b, change))
  prove outcomes_look_alike(half_a, half_b, secret) by {
    match change {
      :act(member, action) => act_hides(a, b, secret, member, action)
      :leave(member) => leave_hides(a, b, secret, member)
      :pass_time(ms, is_attended) => time_hides(a, b, secret, ms, is_attended)
    }
  }

  if half_a is :happened(x, _) and half_b is :happened(y, _) {
    _ = (after_going_on(x), after_going_on(y))
    going_on_hides(x, y, secret)
  }

  (of_a, of_b) = (outcome_of(a, change), outcome_of(b, change))
  proof_only(
    outcomes_look_alike(of_a, of_b, secret)
      or (of_a is :happened(after, events) and reveals(after, events, secret))
  )
}

// The proposer knows the title, and is refused if they propose the same one again.
spec fn is_proposing(change: Change, secret: Proposal) -> Bool {
  change is :act(member, :ask(:new_topic(_, _))) and member == secret.proposer
}

// The topic has opened, so its title is no longer a secret.
spec fn reveals(after: Floor, events: [Event], secret: Proposal) -> Bool {
  (any event in events {
    event is :opened(topic) and topic.raised_by == secret.proposer
  }) and every request in after.waiting { request.ticket != secret.ticket }
}

spec fn outcomes_look_alike(a: Outcome, b: Outcome, secret: Proposal) -> Bool {
  match (a, b) {
    (:happened(floor_a, events_a), :happened(floor_b, events_b)) =>
      events_a == events_b and floors_look_alike(floor_a, floor_b, secret)
    (:refused(reason_a), :refused(reason_b)) => reason_a == reason_b
    else => false
  }
}

fn outcome_of(floor: Floor, change: Change) -> Outcome fails nothing {
  // A change is its two halves in turn, apart from a tick that pass_time skips.
  claim match before_going_on(floor, change) {
    :happened(halfway, first) => result is :happened(after, events)
      and if change is :pass_time(_, _) and floor.has_no_clock() {
        identical(after, floor) and events == []
      } else {
        identical(after, after_going_on(halfway).0) and events == first + after_going_on(halfway).1
      }
    :refused(reason) => result is :refused(given) and given == reason
  }

  var next = copy floor
  events = match change {
    :act(member, action) => next.act(member, action) catch reason { return :refused(reason) }
    :leave(member) => next.leave(member)
    :pass_time(ms, is_attended) => next.pass_time(ms, is_attended)
  }

  :happened(next, events)
}

// ## The first half of a change, which does what was asked

fn before_going_on(floor: Floor, change: Change) -> Outcome fails nothing {
  var next = copy floor
  events = match change {
    :act(member, action) => next.carry_out(member, action) catch reason { return :refused(reason) }
    :leave(member) => next.drop_member(member)
    :pass_time(ms, is_attended) => next.run_clocks(ms, is_attended)
  }

  :happened(next, events)
}

proof fn time_hides(a: Floor, b: Floor, secret: Proposal, ms: Size, is_attended: Bool) {
  require floors_look_alike(a, b, secret), has_distinct_tickets(a)
  claim outcomes_look_alike(
    before_going_on(a, :pass_time(ms, is_attended)),
    before_going_on(b, :pass_time(ms, is_attended)),
    secret,
  )
}

proof fn leave_hides(a: Floor, b: Floor, secret: Proposal, member: Member) {
  require floors_look_alike(a, b, secret), has_distinct_tickets(a)
  claim outcomes_look_alike(
    before_going_on(a, :leave(member)),
    before_going_on(b, :leave(member)),
    secret,
  )

  filter_alike(a.waiting, b.waiting, secret, request => request.member != member)
}

proof fn act_hides(a: Floor, b: Floor, secret: Proposal, member: Member, action: Action) {
  require floors_look_alike(a, b, secret),
    has_distinct_tickets(a),
    not is_proposing(:act(member, action), secret)
  claim outcomes_look_alike(
    before_going_on(a, :act(member, action)),
    before_going_on(b, :act(member, action)),
    secret,
  )

  match action {
    :close(id) => close_hides(a, b, secret, member, id)
    :begin(_) => clearing_hides(a, b, secret, a.stack, member)
    :bar(target) =>
      filter_alike(a.waiting, b.waiting, secret, request => not is_objection_by(request, target))
    :ask(_) => {
      filter_alike(a.waiting, b.waiting, secret, request => request.member == member)
      prove is_allowed(a, member, action) == is_allowed(b, member, action)
    }
    else => {}
  }
}

proof fn close_hides(a: Floor, b: Floor, secret: Proposal, member: Member, id: TopicId) {
  require floors_look_alike(a, b, secret)
  claim outcomes_look_alike(
    before_going_on(a, :act(member, :close(id))),
    before_going_on(b, :act(member, :close(id))),
    secret,
  )

  dropping_hides(a.waiting, b.waiting, secret, id)
}

proof fn clearing_hides(a: Floor, b: Floor, secret: Proposal, cleared: [Topic], chair: Member?) {
  require floors_look_alike(a, b, secret)
  claim queues_look_alike(
    left_in_line(a.waiting, cleared),
    left_in_line(b.waiting, cleared),
    secret,
  )
  claim clearing(a.holder, a.paused, a.waiting, cleared, chair)
    == clearing(b.holder, b.paused, b.waiting, cleared, chair)

  if cleared.size > 0 {
    above = cleared[1..]
    clearing_hides(a, b, secret, above, chair)
    dropping_hides(
      left_in_line(a.waiting, above),
      left_in_line(b.waiting, above),
      secret,
      cleared[0].id,
    )
  }
}

proof fn dropping_hides(a: [Request], b: [Request], secret: Proposal, id: TopicId) {
  require queues_look_alike(a, b, secret)
  claim notices_for(a, id) == notices_for(b, id)
  claim queues_look_alike(
    a.filter(request => not waits_on(request, id)),
    b.filter(request => not waits_on(request, id)),
    secret,
  )

  filter_alike(a, b, secret, request => not waits_on(request, id))
  filter_alike(a, b, secret, request => waits_on(request, id))
}

proof fn filter_alike(a: [Request], b: [Request], secret: Proposal, keep: fn(Request) -> Bool) {
  require queues_look_alike(a, b, secret), every i in 0..a.size { keep(a[i]) == keep(b[i]) }
  claim queues_look_alike(a.filter(keep), b.filter(keep), secret)

  if a.size > 0 { filter_alike(a[..a.size - 1], b[..a.size - 1], secret, keep) }
}

// ## The second half, which follows the agenda and then calls the next speaker

fn after_going_on(floor: Floor) -> (Floor, List<Event>) {
  var next = copy floor
  events = next.go_on()
  (next, events)
}

fn going_on_hides(a: Floor, b: Floor, secret: Proposal) {
  proved require floors_look_alike(a, b, secret), has_distinct_tickets(a)
  claim reveals(after_going_on(a).0, after_going_on(a).1, secret)
    or (after_going_on(a).1 == after_going_on(b).1
      and floors_look_alike(after_going_on(a).0, after_going_on(b).0, secret))

  // This isn't a lemma, since the proof has to know that these calls return.
  (x, y) = (after_agenda(a).0, after_agenda(b).0)
  _ = (after_calling(x), after_calling(y), after_going_on(a), after_going_on(b))
  proof agenda_hides(a, b, secret)
  proof calling_hides(x, y, secret)
}

fn after_agenda(floor: Floor) -> (Floor, List<Event>) {
  var next = copy floor
  events = next.follow_agenda()
  (next, events)
}

proof fn agenda_hides(a: Floor, b: Floor, secret: Proposal) {
  require floors_look_alike(a, b, secret), has_distinct_tickets(a)
  claim after_agenda(a).1 == after_agenda(b).1
  claim floors_look_alike(after_agenda(a).0, after_agenda(b).0, secret)
  claim has_distinct_tickets(after_agenda(a).0)

  clearing_hides(a, b, secret, a.stack, none)
}

fn after_calling(floor: Floor) -> (Floor, List<Event>) {
  var next = copy floor
  events = next.call_next()
  (next, events)
}

proof fn calling_hides(a: Floor, b: Floor, secret: Proposal) {
  require floors_look_alike(a, b, secret), has_distinct_tickets(a)
  claim reveals(after_calling(a).0, after_calling(a).1, secret)
    or (after_calling(a).1 == after_calling(b).1
      and floors_look_alike(after_calling(a).0, after_calling(b).0, secret))

  same_first(a, b, secret)
  describe_call(a)
  describe_call(b)
  prove called_index(a) == called_index(b)
}

proof fn same_first(a: Floor, b: Floor, secret: Proposal) {
  require floors_look_alike(a, b, secret), has_distinct_tickets(a)
  claim a.first_in_line() == b.first_in_line()
}

// The position of the request that's called, if there's one.
fn called_index(floor: Floor) -> Size? {
  is_free = if floor.waiting.any(it => it.purpose is :point_of_order) {
    floor.holder?.kind != Kind.point_of_order
  } else {
    floor.holder is none and floor.paused is none
  }

  if is_free { floor.first_in_line() } else { none }
}

// What call_next does, given which request it calls.
spec fn is_call(floor: Floor, index: Size?, after: Floor, events: [Event]) -> Bool {
  match index {
    some(i) => i < floor.waiting.size and {
      request = floor.waiting[i]
      pausing = if floor.holder is some(turn) { [Event.paused(turn)] } else { [] }
      after.waiting == floor.waiting.without(i)
        and after.paused == (floor.holder else floor.paused)
        and after.holder is some(turn)
        and turn.member == request.member
        and turn.kind == request.purpose.kind()
        and turn.ms_left == floor.turn_length(turn.kind)
        and turn.topic == after.current_topic()
        and if request.purpose is :new_topic(_, title) {
          after.stack.last() is some(topic)
            and after.stack == floor.stack + [topic]
            and topic.title == title
            and topic.raised_by == request.member
            and events == pausing + [:opened(topic), :granted(turn)]
        } else {
          after.stack == floor.stack and events == pausing + [:granted(turn)]
        }
    }
    none => after.waiting == floor.waiting
      and after.stack == floor.stack
      and if floor.holder is none and floor.paused is some(turn) {
        after.holder == turn and after.paused is none and events == [:resumed(turn)]
      } else {
        after.holder == floor.holder and after.paused == floor.paused and events == []
      }
  }
}

proof fn describe_call(floor: Floor) {
  require has_distinct_tickets(floor)
  claim is_call(floor, called_index(floor), after_calling(floor).0, after_calling(floor).1)
}
