// Who has the floor, and for how long. What `grant` requires is a rule, and the claims here only
// serve the proofs of those in floor.stet.
part of floor

import ../events { Ending, Event, Kind, Request, TopicId, Turn, TurnMs }
import ../member { Member }
import ../promises/changes { is_idle, is_settled }
import ../promises/queues { calls_from, has_distinct_tickets, is_next, notices }
import ../promises/speech { is_wordless }
import ../promises/topics { keeps_topics }
import ../refusal { Refusal }

fn Floor.turn_of(self, member: Member) -> Turn {
  if @holder is some(turn) and turn.member == member { turn } else { fail Refusal.not_your_floor }
}

// The topic that a turn speaks to. A point of order is about procedure, so it has none.
fn subject_of(turn: Turn?) -> TopicId? {
  if turn?.kind == Kind.point_of_order { none } else { turn?.topic }
}

// A paused turn counts too.
fn Floor.is_speaking_to(self, member: Member, id: TopicId) -> Bool {
  (@holder?.member == member and subject_of(@holder) == id)
    or (@paused?.member == member and subject_of(@paused) == id)
}

// ## Calling

// Gives the floor to whoever should have it now. That's a point of order, or else the speaker who
// was interrupted, or else the first in line.
fn Floor.call_next(edit self) -> List<Event> {
  claim is_settled(self), is_wordless(result, self)
  claim calls_from(old @waiting, self, result), notices(result) == []
  claim keeps_topics(old self, old @stack, [], self, result)
  claim takes_nothing_away(old self, self, result)
  claim does_just_what_is_due(old self, self, result)

  var events = List<Event>()
  if @waiting.any(request => request.purpose is :point_of_order) {
    @pause(edit events)
  } else {
    @resume(edit events)
  }

  if @holder is none and @first_in_line() is some(index) {
    @grant(@waiting.remove(index), edit events)
  }

  events
}

// One point of order doesn't interrupt another, so no more than one turn is ever paused.
fn Floor.pause(edit self, edit events: List<Event>) {
  if @holder is some(turn) and turn.kind is not :point_of_order {
    events.push(:paused(turn))
    @paused = @holder.take()
  }
}

fn Floor.resume(edit self, edit events: List<Event>) {
  if @holder is none and @paused is some(turn) {
    events.push(:resumed(turn))
    @holder = @paused.take()
  }
}

// A new topic's title is its proposer's words, so the room only hears it now.
fn Floor.grant(edit self, request: Request, edit events: List<Event>) {
  proved require @holder is none, @paused is none or request.purpose is :point_of_order
  proved require is_next(self, request)  // Every turn begins here, so nobody jumps the queue.
  proved require request.purpose is not :point_of_order or not @barred.has(request.member)

  if request.purpose is :new_topic(_, title) { @open(title, request.member, edit events) }

  kind = request.purpose.kind()
  turn = Turn { member: request.member, kind, topic: @current_topic(), ms_left: @turn_length(kind) }
  @holder = turn
  events.push(:granted(turn))
}

// The time that a turn of this kind would begin with.
fn Floor.turn_length(self, kind: Kind) -> TurnMs {
  usual = @setup.lengths.of_kind(kind)
  if kind is not :point_of_order and @limit is some(ms) { min(usual, ms) } else { usual }
}

fn TurnLengths.of_kind(self, kind: Kind) -> TurnMs {
  match kind {
    :point_of_order => @point_of_order
    :question => @question
    :reply => @reply
    :new_topic => @new_topic
  }
}

// ## Ending

fn Floor.end_turn(edit self, ending: Ending, edit events: List<Event>) {
  if @holder.take() is some(turn) { events.push(:ended(turn, ending)) }
}

fn Floor.end_paused_turn(edit self, ending: Ending, edit events: List<Event>) {
  if @paused.take() is some(turn) { events.push(:ended(turn, ending)) }
}

fn Floor.drop_member(edit self, member: Member) -> List<Event> {
  claim if is_idle(old self) { identical(self, old self) }
  claim if has_distinct_tickets(old self) { has_distinct_tickets(self) }

  var events = List<Event>()
  @waiting.retain(request => request.member != member)
  if @paused?.member == member { @end_paused_turn(:left, edit events) }
  if @holder?.member == member { @end_turn(:left, edit events) }
  events
}

// ## The clocks

// With no turn and no item, time changes nothing. Every command begins with a tick, so pass_time
// skips such a floor, and doesn't search the held queues for someone to call.
fn Floor.has_no_clock(self) -> Bool { @holder is none and @under_way is none }

// If both clocks run out, the events are in the order that they did. The item's wins a tie.
fn Floor.run_clocks(edit self, ms: Size, is_attended: Bool) -> List<Event> {
  turn_is_shorter =
    @holder is some(turn) and @under_way is some(item) and turn.ms_left < item.ms_left
  expiry = @charge_item(ms, is_attended)
  ending = @charge_holder(ms)
  if turn_is_shorter { ending + expiry } else { expiry + ending }
}

fn Floor.charge_holder(edit self, ms: Size) -> List<Event> {
  var events = List<Event>()
  edit turn = @holder else return events
  @ms_by_organization.get_or_insert(turn.member.organization, 0) += min(ms, turn.ms_left)
  if ms < turn.ms_left { turn.ms_left -= ms } else { @end_turn(:time, edit events) }
  events
}

// A copy whose holder and item have been charged for this much more time. Nobody is called, so it's
// only for listing the queues and the times.
pub fn Floor.charged(self, ms: Size, is_attended: Bool) -> Floor {
  var floor = copy self
  _ = floor.run_clocks(ms, is_attended)
  floor
}
