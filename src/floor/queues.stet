// Who is waiting, and in what order. The claims here only serve the proofs of those in floor.stet.
part of floor

import ../events { Kind, Purpose, Request, Ticket, TopicId }
import ../member { Label, Member }
import ../promises/queues { can_be_called, has_distinct_tickets, is_next }
import ../refusal { Refusal }

const max_requests_per_member = 20
const max_depth = 32

fn Floor.ask(edit self, member: Member, purpose: Purpose) {
  claim if has_distinct_tickets(old self) { has_distinct_tickets(self) }

  if purpose.topic() is some(id) {
    depth = @depth_of(id) else fail Refusal.no_such_topic
    if purpose is :new_topic(_, _) and depth >= max_depth { fail Refusal.too_deep }
  }

  if purpose is :point_of_order and @barred.has(member) { fail Refusal.barred }
  if purpose is :point_of_order and @holder?.member == member { fail Refusal.already_speaking }
  if purpose is :question(id) | :reply(id) and @is_speaking_to(member, id) {
    fail Refusal.already_speaking
  }

  if @waiting.any(request => request.member == member and request.purpose == purpose) {
    fail Refusal.already_waiting
  }

  // A member who has filled their quota can still object.
  has_quota = @waiting.count(request => request.member == member) < max_requests_per_member
  if not has_quota and purpose is not :point_of_order { fail Refusal.too_many_requests }

  @last_ticket += 1
  @waiting.push(Request { ticket: @last_ticket, member, purpose })
}

fn Floor.withdraw(edit self, member: Member, ticket: Ticket) {
  claim if has_distinct_tickets(old self) { has_distinct_tickets(self) }

  index = @waiting.find_where(request => request.ticket == ticket and request.member == member)
    else fail Refusal.no_such_request
  _ = @waiting.remove(index)
}

// ## The order

// How long an organization's members have held the floor.
pub fn Floor.ms_spoken(self, organization: Label) -> Int {
  @ms_by_organization.get(organization) else 0
}

// Requests are called in this order, lowest first. It changes as people speak.
fn Floor.place(self, request: Request) -> (Int, Int, Ticket) {
  (request.purpose.kind().rank, @ms_spoken(request.member.organization), request.ticket)
}

// A topic's queue is held while another topic is open above it.
fn Floor.is_due(self, request: Request) -> Bool {
  request.purpose.topic() is none or request.purpose.topic() == @current_topic()
}

// Returns a position in `waiting`.
fn Floor.first_in_line(self) -> Size? {
  claim match result {
    some(index) => index < @waiting.size and is_next(self, @waiting[index])
    none => every request in @waiting { not can_be_called(self, request) }
  }

  index = try @waiting.find_min_by(request => (not @is_due(request), @place(request)))
  if @is_due(@waiting[index]) { index } else { none }
}

// What the room may know of a request, which leaves out a new topic's title.
pub data Waiter {
  ticket: Ticket,
  member: Member,
  kind: Kind,
  topic: TopicId?,
  place: (Int, Int, Ticket),
}

pub fn Floor.waiters(self) -> List<Waiter> {
  @waiting.map(request => Waiter {
    ticket: request.ticket,
    member: request.member,
    kind: request.purpose.kind(),
    topic: request.purpose.topic(),
    place: @place(request),
  })
}
