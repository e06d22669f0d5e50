// The rules of the floor: who holds it, who is waiting, and who goes next. Nothing here uses a
// port, and other modules can only change a Floor through its public methods.
part floor_items, floor_lemmas, floor_privacy

import server/store
import ./events {
  agenda, Ending, Event, Item, ItemMs, ItemNumber, Kind, LimitMs, OpenItem, Purpose, Request,
  Ticket, Topic, TopicId, Turn, TurnMs,
}
import ./member { Label, Member }
import ./promises/allowed { is_allowed }
import ./promises/bars { obeys_bar_rules }
import ./promises/changes {
  Act, is_idle, is_settled, keeps_rulings_and_numbers, keeps_time, only_moves_on,
}
import ./promises/clearing { closing, turn_left }
import ./promises/items {
  is_expired, is_on_schedule, item_after_time, obeys_item_rules, tells_of_expiry,
}
import ./promises/limit { obeys_limit_rules }
import ./promises/queues {
  calls_from, can_be_called, has_distinct_tickets, is_accounted_for, is_next, notices, notices_for,
  obeys_queue_rules, waits_on,
}
import ./promises/speech { holds, is_wordless, obeys_speech_rules }
import ./promises/topics { keeps_topics, obeys_topic_rules, topic_news }
import ./promises/turns {
  after_time, charges_holder, has_turn, is_point_of_order, obeys_turn_rules, tells_of_turns,
}
import ./refusal { Refusal }
import ./words { Title, Words }

const max_requests_per_member = 20
const max_depth = 32

pub type Action =
  | ask(Purpose)
  | withdraw(Ticket)
  | say(Words)
  | finish
  | cut(Member)
  | close(TopicId)
  | bar(Member)
  | unbar(Member)
  | list(ItemMs, Title)
  | strike(ItemNumber)
  | begin(ItemNumber)
  | extend(ItemNumber, ItemMs)
  | limit(LimitMs)
  | lift_limit

pub data TurnLengths {
  point_of_order: TurnMs = 30_000,
  question: TurnMs = 60_000,
  reply: TurnMs = 120_000,
  new_topic: TurnMs = 180_000,
}

fn TurnLengths.of_kind(self, kind: Kind) -> TurnMs {
  match kind {
    :point_of_order => @point_of_order
    :question => @question
    :reply => @reply
    :new_topic => @new_topic
  }
}

pub data Setup {
  members: Frozen<List<Member>> = Frozen.of([]),  // Each change copies the floor, but shares this.
  chairs: List<Member> = [],
  lengths: TurnLengths = TurnLengths {},
}

pub type Floor {
  pub readonly setup: Setup = Setup {},
  pub readonly holder: Turn? = none,
  pub readonly paused: Turn? = none,         // The turn that a point of order has interrupted.
  pub readonly waiting: List<Request> = [],  // Every topic's queue, and the points of order.
  // The open topics above the agenda, with the current one last.
  pub readonly stack: List<Topic> = [],
  last_topic: TopicId = agenda,
  pub readonly last_ticket: Ticket = 0,
  pub readonly ms_by_organization: Map<Label, Int> = Map(),
  pub readonly barred: List<Member> = [],  // Those who may not raise a point of order.
  pub readonly upcoming: List<Item> = [],  // The items that have yet to open, in order.
  pub readonly under_way: OpenItem? = none,
  pub readonly last_item: ItemNumber = 0,
  pub readonly limit: LimitMs? = none,  // On the length of any turn but a point of order.
}
  // Only a point of order is heard while a turn is paused, and it's never paused itself.
  claim @paused is none or @holder is none or is_point_of_order(@holder)
  claim not is_point_of_order(@paused)

  // A barred member never holds the floor, or waits, with a point of order.
  claim if @holder is some(turn) and turn.kind is :point_of_order { not @barred.has(turn.member) }
  // allow(slow-guard): it's only tested as a saved floor is read, and that has no requests.
  claim every request in @waiting {
    if request.purpose is :point_of_order { not @barred.has(request.member) }
  }

  // A topic opens with a new number, so nobody is waiting on it yet.
  claim @last_topic >= agenda and every topic in @stack { topic.id <= @last_topic }
  claim every request in @waiting { (request.purpose.topic() else agenda) <= @last_topic }

pub Floor is store.Row

pub fn Floor.new() -> Floor { Floor {} }

// Does what a member asks, and returns what happened.
pub fn Floor.act(edit self, member: Member, action: Action) -> List<Event> fails Refusal {
  // A command is accepted exactly when the rules allow it, and a refused one changes nothing.
  claim succeeds == is_allowed(old self, member, action)
  claim if fails { identical(self, old self) }

  // The holder may always speak, and nobody else may.
  claim if action is :say(_) { succeeds == holds(old self, member) }

  // A barred member's point of order is refused. Anyone else's is taken up or waits for another,
  // unless they have the floor.
  claim if action == :ask(:point_of_order) and (old @barred).has(member) { fails Refusal.barred }
  claim if action == :ask(:point_of_order)
      and not (old @barred).has(member)
      and is_settled(old self)
      and not holds(old self, member) {
    is_point_of_order(@holder)
  }

  // An accepted command obeys the rules of each subject.
  claim fails or obeys_speech_rules(Act(old self, member, action, self, result))
  claim fails or obeys_turn_rules(Act(old self, member, action, self, result))
  claim fails or obeys_queue_rules(Act(old self, member, action, self, result))
  claim fails or obeys_topic_rules(Act(old self, member, action, self, result))
  claim fails or obeys_item_rules(Act(old self, member, action, self, result))
  claim fails or obeys_bar_rules(Act(old self, member, action, self, result))
  claim fails or obeys_limit_rules(Act(old self, member, action, self, result))

  // The rest is as for any change.
  claim if succeeds { is_settled(self) and keeps_time(self, result) }
  claim @setup == old @setup

  // This is for the proofs in floor_privacy.stet, which take the two halves in turn.
  claim match before_calling(old self, :act(member, action)) {
    :happened(halfway, first) => succeeds
      and identical(self, after_going_on(halfway).0)
      and result == first + after_going_on(halfway).1
    :refused(reason) => fails given and given == reason
  }

  events = @carry_out(member, action)
  spec half = Act(old self, member, action, self, events)
  rest = @go_on()
  proof rules_carry_over(half, self, rest)
  events + rest
}

// Does just what was asked, which may leave the floor empty or a point of order waiting.
fn Floor.carry_out(edit self, member: Member, action: Action) -> List<Event> fails Refusal {
  claim succeeds == is_allowed(old self, member, action)
  claim fails or meets_rules_already(Act(old self, member, action, self, result))
  claim fails or has_queues_halfway(Act(old self, member, action, self, result))
  claim fails or has_agenda_halfway(Act(old self, member, action, self, result))

  var events = List<Event>()
  match action {
    :ask(purpose) => @ask(member, purpose)
    :withdraw(ticket) => @withdraw(member, ticket)
    :say(words) => events.push(:said(@turn_of(member), words))
    :finish => {
      _ = @turn_of(member)
      @end_turn(:done, edit events)
    }
    :cut(speaker) => {
      @check_is_chair(member)
      if @holder?.member != speaker { fail Refusal.not_speaking }
      @end_turn(:cut, edit events)
    }
    :close(id) => {
      @check_is_chair(member)
      if id == agenda { fail Refusal.agenda_stays_open }
      if @depth_of(id) is none { fail Refusal.no_such_topic }
      @close(id, member, edit events)
    }
    :bar(target) => {
      @check_is_chair(member)
      @bar(target, member, edit events)
    }
    :unbar(target) => {
      @check_is_chair(member)
      if not @barred.has(target) { fail Refusal.not_barred }
      @barred.retain(other => other != target)
      events.push(:unbarred(target, member, @current_topic()))
    }
    :list(ms, title) => {
      @check_is_chair(member)
      events.push(:listed(@list(ms, title, member)))
    }
    :strike(number) => {
      @check_is_chair(member)
      _ = @remove_upcoming(number)
      events.push(:struck(number, member))
    }
    :begin(number) => {
      @check_is_chair(member)
      events += @begin(number, member)
    }
    :extend(number, ms) => {
      @check_is_chair(member)
      events.push(:extended(@extend(number, ms), member, @current_topic()))
    }
    :limit(ms) => {
      @check_is_chair(member)
      @set_limit(ms, member, edit events)
    }
    :lift_limit => {
      @check_is_chair(member)
      if @limit is none { fail Refusal.no_limit }
      @limit = none
      events.push(:unlimited(member, @current_topic()))
    }
  }

  events
}

// Ends every change. The agenda moves first, so that nobody is called to a topic that's closing.
fn Floor.go_on(edit self) -> List<Event> {
  claim is_settled(self), keeps_time(self, result), is_wordless(result, self)
  claim only_moves_on(old self, old @waiting, old @under_way, self, result)
  claim takes_nothing_away(old self, self, result), does_just_what_is_due(old self, self, result)

  // This is for the proofs in floor_privacy.stet.
  claim identical(self, after_calling(after_agenda(old self).0).0)
  claim result == after_agenda(old self).1 + after_calling(after_agenda(old self).0).1

  events = @follow_agenda()
  events + @call_next()
}

fn Floor.check_is_chair(self, member: Member) {
  if not @setup.chairs.has(member) { fail Refusal.not_chair }
}

// A member who hangs up gives up their turn and their requests.
pub fn Floor.leave(edit self, member: Member) -> List<Event> {
  claim @holder?.member != member, @paused?.member != member
  spec line = (old @waiting).filter(request => request.member != member)
  claim only_moves_on(old self, line, old @under_way, self, result)

  // Nobody else loses anything.
  claim if old @holder is some(turn) and turn.member != member { has_turn(self, turn) }
  claim if old @paused is some(turn) and turn.member != member { has_turn(self, turn) }
  claim every request in old @waiting {
    request.member == member or is_accounted_for(request, self, result)
  }

  claim if is_idle(old self) { identical(self, old self) }

  // The rest is as for any change.
  claim is_settled(self), keeps_time(self, result), is_wordless(result, self)
  claim tells_of_turns(old @holder, old @paused, self, result)
  claim keeps_rulings_and_numbers(old self, self), @setup == old @setup
  claim identical(@ms_by_organization, old @ms_by_organization)
  claim if has_distinct_tickets(old self) { has_distinct_tickets(self) }

  events = @drop_member(member)
  spec halfway = self
  rest = @go_on()
  proof halves_add_up(old @holder, old @paused, halfway, events, self, rest)
  events + rest
}

fn Floor.drop_member(edit self, member: Member) -> List<Event> {
  claim if is_idle(old self) { identical(self, old self) }
  claim if has_distinct_tickets(old self) { has_distinct_tickets(self) }

  var events = List<Event>()
  @waiting.retain(request => request.member != member)
  if @paused?.member == member { @end_paused_turn(:left, edit events) }
  if @holder?.member == member { @end_turn(:left, edit events) }
  events
}

// Counts this much time against the holder and the item. If that ends the turn, the rest counts
// against no member, since the next speaker hasn't been told yet.
pub fn Floor.pass_time(edit self, ms: Size, is_attended: Bool) -> List<Event> {
  // The clock runs for the holder, and stands still for a speaker who was interrupted.
  claim if old @holder is some(turn) {
    if ms < turn.ms_left {
      has_turn(self, Turn { ..turn, ms_left: turn.ms_left - ms })
    } else {
      result.has(:ended(turn, :time))
    }
  }

  claim if old @paused is some(turn) { has_turn(self, turn) }
  claim charges_holder(old self, ms, self)

  // The item loses just the time for which its clock ran, and the room is told if that was the
  // last.
  spec item = item_after_time(old self, ms, is_attended)
  claim only_moves_on(old self, old @waiting, item, self, result)
  claim tells_of_expiry(old @under_way, item, result)

  // The rest is as for any change.
  claim if is_settled(old self) { is_settled(self) }
  claim keeps_time(self, result), is_wordless(result, self)
  claim tells_of_turns(after_time(old @holder, ms), old @paused, self, result)
  claim keeps_rulings_and_numbers(old self, self), @setup == old @setup
  claim every request in old @waiting { is_accounted_for(request, self, result) }
  claim if has_distinct_tickets(old self) { has_distinct_tickets(self) }

  if @holder is none and @under_way is none { return [] }
  events = @run_clocks(ms, is_attended)
  spec halfway = self
  prove @under_way == item
  prove tells_of_expiry(old @under_way, item, events)
  prove every event in events { event is :ended(_, _) | :expired(_) }
  rest = @go_on()
  prove rest.filter(event => event is :expired(_)) == []
  proof halves_add_up(after_time(old @holder, ms), old @paused, halfway, events, self, rest)
  events + rest
}

// If both clocks run out, the events are in the order that they did. The item's wins a tie.
fn Floor.run_clocks(edit self, ms: Size, is_attended: Bool) -> List<Event> {
  turn_is_shorter =
    @holder is some(turn) and @under_way is some(item) and turn.ms_left < item.ms_left
  expiry = @charge_item(ms, is_attended)
  ending = @charge_holder(ms)
  if turn_is_shorter { ending + expiry } else { expiry + ending }
}

fn Floor.charge_holder(edit self, ms: Size) -> List<Event> {
  var events = List<Event>()
  edit turn = @holder else return events
  @ms_by_organization.get_or_insert(turn.member.organization, 0) += min(ms, turn.ms_left)
  if ms < turn.ms_left { turn.ms_left -= ms } else { @end_turn(:time, edit events) }
  events
}

// A copy whose holder and item have been charged for this much more time. Nobody is called, so it's
// only for listing the queues and the times.
pub fn Floor.charged(self, ms: Size, is_attended: Bool) -> Floor {
  var floor = copy self
  _ = floor.run_clocks(ms, is_attended)
  floor
}

// Clears the floor for a new sitting. Everyone has hung up at once, so nobody is called.
pub fn Floor.reconvene(edit self, take setup: Setup) -> List<Event> {
  claim is_settled(self), is_idle(self), is_wordless(result, self)
  claim tells_of_turns(old @holder, old @paused, self, result)

  // Each organization's time, the bars, the limit and the numbering are all kept.
  claim identical(@ms_by_organization, old @ms_by_organization)
  claim keeps_rulings_and_numbers(old self, self), @setup == old setup

  // So are the open topics and the items, unless one had expired.
  claim only_moves_on(old self, [], old @under_way, self, result)
  claim if is_on_schedule(old self) and not is_expired(old @under_way) {
    identical(self, Floor { ..old self, setup: old setup, holder: none, paused: none, waiting: [] })
      and every event in result { event is :ended(_, :left) }
  }

  var events = List<Event>()
  @setup = setup
  @waiting.clear()
  @end_paused_turn(:left, edit events)
  @end_turn(:left, edit events)
  events + @follow_agenda()
}

// Counts the last of a sitting's time, and clears the floor. Nobody is called, even if that time
// ends a turn.
pub fn Floor.adjourn(edit self, ms: Size, is_attended: Bool) -> List<Event> {
  claim is_settled(self), is_idle(self), is_wordless(result, self)
  claim every event in result { event is not :granted(_) | :resumed(_) }
  claim tells_of_turns(after_time(old @holder, ms), old @paused, self, result)

  // The time is counted as for any tick, and the same is kept as for any restart.
  spec item = item_after_time(old self, ms, is_attended)
  claim only_moves_on(old self, [], item, self, result)
  claim charges_holder(old self, ms, self)
  claim keeps_rulings_and_numbers(old self, self), @setup == old @setup

  events = @run_clocks(ms, is_attended)
  events + @reconvene(@setup)
}

// Leaves out what may be long. A restart replaces the queues and the list of members, and the
// upcoming items are saved apart.
pub fn Floor.to_save(self) -> Floor {
  claim identical(result, Floor { ..self, setup: result.setup, waiting: [], upcoming: [] })

  Floor { ..self, setup: Setup { ..@setup, members: Frozen.of([]) }, waiting: [], upcoming: [] }
}

// Puts a saved floor and its items back together.
pub fn Floor.with_upcoming(self, take upcoming: List<Item>) -> Floor { Floor { ..self, upcoming } }

// ## Topics

pub fn Floor.current_topic(self) -> TopicId { @stack.last()?.id else agenda }

pub spec fn Floor.topics_opened(self) -> Int { @last_topic }

pub spec fn Floor.differs_only_in_limit_and_holder(self, other: Floor) -> Bool {
  identical(self, Floor { ..other, limit: @limit, holder: @holder })
}

// Returns none unless the topic is open.
fn Floor.depth_of(self, id: TopicId) -> Int? {
  if id == agenda { 0 } else { @stack.first_where(topic => topic.id == id)?.depth }
}

fn Floor.open(edit self, title: Title, raised_by: Member, edit events: List<Event>) {
  @last_topic += 1
  depth = (@stack.last()?.depth else 0) + 1
  topic = Topic { id: @last_topic, title, raised_by, parent: @current_topic(), depth }
  @stack.push(topic)
  events.push(:opened(topic))
}

// Any topics above this one stay open. A point of order goes on, since it isn't about the topic.
fn Floor.close(edit self, id: TopicId, chair: Member?, edit events: List<Event>) {
  // The other topics and queues stay as they were.
  claim @stack == (old @stack).filter(topic => topic.id != id)
  claim @waiting == (old @waiting).filter(request => not waits_on(request, id))
  claim @holder == turn_left(old @holder, id), @paused == turn_left(old @paused, id)
  claim events == old events + closing(old @holder, old @paused, old @waiting, id, chair)
  claim topic_news(events) == topic_news(old events) + [:closed(id, chair)]
  claim notices(events) == notices(old events) + notices_for(old @waiting, id)
  claim if has_distinct_tickets(old self) { has_distinct_tickets(self) }

  if subject_of(@paused) == id { @end_paused_turn(:closed, edit events) }
  if subject_of(@holder) == id { @end_turn(:closed, edit events) }
  @stack.retain(topic => topic.id != id)
  events.push(:closed(id, chair))
  events += @waiting
    .filter(request => request.purpose.topic() == id)
    .map(request => Event.dropped(request.member, request.ticket, id))
  @waiting.retain(request => request.purpose.topic() != id)
}

// ## Bars

fn Floor.bar(edit self, member: Member, chair: Member, edit events: List<Event>) {
  if not @setup.members.has(member) { fail Refusal.no_such_member }
  if @setup.chairs.has(member) { fail Refusal.is_chair }
  if @barred.has(member) { fail Refusal.already_barred }

  events.push(:barred(member, chair, @current_topic()))
  @waiting.retain(request => request.member != member or request.purpose is not :point_of_order)
  if @holder is some(turn) and turn.member == member and turn.kind is :point_of_order {
    @end_turn(:cut, edit events)
  }

  @barred.push(member)
}

// ## The limit on turns

// A paused turn isn't cut down, since its speaker has to resume with exactly the time that they
// had.
fn Floor.set_limit(edit self, ms: LimitMs, chair: Member, edit events: List<Event>) {
  @limit = ms
  events.push(:limited(ms, chair, @current_topic()))
  if edit @holder is some(turn) and turn.kind is not :point_of_order and turn.ms_left > ms {
    turn.ms_left = ms
    events.push(:shortened(turn))
  }
}

// The time that a turn of this kind would begin with.
fn Floor.turn_length(self, kind: Kind) -> TurnMs {
  usual = @setup.lengths.of_kind(kind)
  if kind is not :point_of_order and @limit is some(ms) { min(usual, ms) } else { usual }
}

// ## Waiting

fn Floor.ask(edit self, member: Member, purpose: Purpose) {
  claim if has_distinct_tickets(old self) { has_distinct_tickets(self) }

  if purpose.topic() is some(id) {
    depth = @depth_of(id) else fail Refusal.no_such_topic
    if purpose is :new_topic(_, _) and depth >= max_depth { fail Refusal.too_deep }
  }

  if purpose is :point_of_order and @barred.has(member) { fail Refusal.barred }
  if purpose is :point_of_order and @holder?.member == member { fail Refusal.already_speaking }
  if purpose is :question(id) | :reply(id) and @is_speaking_to(member, id) {
    fail Refusal.already_speaking
  }

  if @waiting.any(request => request.member == member and request.purpose == purpose) {
    fail Refusal.already_waiting
  }

  // A member who has filled their quota can still object.
  has_quota = @waiting.count(request => request.member == member) < max_requests_per_member
  if not has_quota and purpose is not :point_of_order { fail Refusal.too_many_requests }

  @last_ticket += 1
  @waiting.push(Request { ticket: @last_ticket, member, purpose })
}

fn Floor.withdraw(edit self, member: Member, ticket: Ticket) {
  claim if has_distinct_tickets(old self) { has_distinct_tickets(self) }

  index = @waiting.find_where(request => request.ticket == ticket and request.member == member)
    else fail Refusal.no_such_request
  _ = @waiting.remove(index)
}

// How long an organization's members have held the floor.
pub fn Floor.ms_spoken(self, organization: Label) -> Int {
  @ms_by_organization.get(organization) else 0
}

// Requests are called in this order, lowest first. It changes as people speak.
fn Floor.place(self, request: Request) -> (Int, Int, Ticket) {
  (request.purpose.kind().rank, @ms_spoken(request.member.organization), request.ticket)
}

// A topic's queue is held while another topic is open above it.
fn Floor.is_due(self, request: Request) -> Bool {
  request.purpose.topic() is none or request.purpose.topic() == @current_topic()
}

// What the room may know of a request, which leaves out a new topic's title.
pub data Waiter {
  ticket: Ticket,
  member: Member,
  kind: Kind,
  topic: TopicId?,
  place: (Int, Int, Ticket),
}

pub fn Floor.waiters(self) -> List<Waiter> {
  @waiting.map(request => Waiter {
    ticket: request.ticket,
    member: request.member,
    kind: request.purpose.kind(),
    topic: request.purpose.topic(),
    place: @place(request),
  })
}

// Returns a position in `waiting`.
fn Floor.first_in_line(self) -> Size? {
  claim match result {
    some(index) => index < @waiting.size and is_next(self, @waiting[index])
    none => every request in @waiting { not can_be_called(self, request) }
  }

  index = try @waiting.find_min_by(request => (not @is_due(request), @place(request)))
  if @is_due(@waiting[index]) { index } else { none }
}

// ## Turns

fn Floor.turn_of(self, member: Member) -> Turn {
  if @holder is some(turn) and turn.member == member { turn } else { fail Refusal.not_your_floor }
}

// The topic that a turn speaks to. A point of order is about procedure, so it has none.
fn subject_of(turn: Turn?) -> TopicId? {
  if turn?.kind == Kind.point_of_order { none } else { turn?.topic }
}

// A paused turn counts too.
fn Floor.is_speaking_to(self, member: Member, id: TopicId) -> Bool {
  (@holder?.member == member and subject_of(@holder) == id)
    or (@paused?.member == member and subject_of(@paused) == id)
}

fn Floor.end_turn(edit self, ending: Ending, edit events: List<Event>) {
  if @holder.take() is some(turn) { events.push(:ended(turn, ending)) }
}

fn Floor.end_paused_turn(edit self, ending: Ending, edit events: List<Event>) {
  if @paused.take() is some(turn) { events.push(:ended(turn, ending)) }
}

// Gives the floor to whoever should have it now. That's a point of order, or else the speaker who
// was interrupted, or else the first in line.
fn Floor.call_next(edit self) -> List<Event> {
  claim is_settled(self), is_wordless(result, self)
  claim calls_from(old @waiting, self, result), notices(result) == []
  claim if has_distinct_tickets(old self) { has_distinct_tickets(self) }
  claim keeps_topics(old self, old @stack, [], self, result)
  claim tells_of_turns(old @holder, old @paused, self, result)

  var events = List<Event>()
  if @waiting.any(request => request.purpose is :point_of_order) {
    @pause(edit events)
  } else {
    @resume(edit events)
  }

  if @holder is none and @first_in_line() is some(index) {
    @grant(@waiting.remove(index), edit events)
  }

  events
}

// One point of order doesn't interrupt another, so no more than one turn is ever paused.
fn Floor.pause(edit self, edit events: List<Event>) {
  if @holder is some(turn) and turn.kind is not :point_of_order {
    events.push(:paused(turn))
    @paused = @holder.take()
  }
}

fn Floor.resume(edit self, edit events: List<Event>) {
  if @holder is none and @paused is some(turn) {
    events.push(:resumed(turn))
    @holder = @paused.take()
  }
}

// A new topic's title is its proposer's words, so the room only hears it now.
fn Floor.grant(edit self, request: Request, edit events: List<Event>) {
  proved require @holder is none, @paused is none or request.purpose is :point_of_order
  proved require is_next(self, request)  // Every turn begins here, so nobody jumps the queue.
  proved require request.purpose is not :point_of_order or not @barred.has(request.member)

  if request.purpose is :new_topic(_, title) { @open(title, request.member, edit events) }

  kind = request.purpose.kind()
  turn = Turn { member: request.member, kind, topic: @current_topic(), ms_left: @turn_length(kind) }
  @holder = turn
  events.push(:granted(turn))
}
