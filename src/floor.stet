// The floor: who holds it, who is waiting, and who goes next. Nothing here uses a port, and other
// modules can only change a Floor through its public methods.
//
// The rules are the claims on the type and its public methods, whose terms are in src/promises, and
// what Floor.grant requires. A private method's claims only serve the proofs.
part floor/actions, floor/items, floor/queues, floor/topics, floor/turns
part floor/lemmas, floor/privacy

import server/store
import ./events {
  agenda, Event, Item, ItemMs, ItemNumber, LimitMs, OpenItem, Purpose, Request, Ticket, Topic,
  TopicId, Turn, TurnMs,
}
import ./member { Label, Member }
import ./promises/allowed { is_allowed }
import ./promises/bars { obeys_bar_rules }
import ./promises/changes {
  Act, is_idle, is_settled, keeps_rulings_and_numbers, keeps_time, only_moves_on,
}
import ./promises/items {
  is_expired, is_on_schedule, item_after_time, obeys_item_rules, tells_of_expiry,
}
import ./promises/limit { obeys_limit_rules }
import ./promises/queues { has_distinct_tickets, is_accounted_for, obeys_queue_rules }
import ./promises/speech { holds, is_wordless, obeys_speech_rules }
import ./promises/topics { obeys_topic_rules }
import ./promises/turns {
  after_time, charges_holder, has_turn, is_point_of_order, obeys_turn_rules, tells_of_turns,
}
import ./refusal { Refusal }
import ./words { Title, Words }

pub type Action =
  | ask(Purpose)
  | withdraw(Ticket)
  | say(Words)
  | finish
  | cut(Member)
  | close(TopicId)
  | bar(Member)
  | unbar(Member)
  | list(ItemMs, Title)
  | strike(ItemNumber)
  | begin(ItemNumber)
  | extend(ItemNumber, ItemMs)
  | limit(LimitMs)
  | lift_limit

pub data TurnLengths {
  point_of_order: TurnMs = 30_000,
  question: TurnMs = 60_000,
  reply: TurnMs = 120_000,
  new_topic: TurnMs = 180_000,
}

pub data Setup {
  members: Frozen<List<Member>> = Frozen.of([]),  // Each change copies the floor, but shares this.
  chairs: List<Member> = [],
  lengths: TurnLengths = TurnLengths {},
}

pub type Floor {
  pub readonly setup: Setup = Setup {},
  pub readonly holder: Turn? = none,
  pub readonly paused: Turn? = none,         // The turn that a point of order has interrupted.
  pub readonly waiting: List<Request> = [],  // Every topic's queue, and the points of order.
  // The open topics above the agenda, with the current one last.
  pub readonly stack: List<Topic> = [],
  last_topic: TopicId = agenda,
  pub readonly last_ticket: Ticket = 0,
  pub readonly ms_by_organization: Map<Label, Int> = Map(),
  pub readonly barred: List<Member> = [],  // Those who may not raise a point of order.
  pub readonly upcoming: List<Item> = [],  // The items that have yet to open, in order.
  pub readonly under_way: OpenItem? = none,
  pub readonly last_item: ItemNumber = 0,
  pub readonly limit: LimitMs? = none,  // On the length of any turn but a point of order.
}
  // Only a point of order is heard while a turn is paused, and it's never paused itself.
  claim @paused is none or @holder is none or is_point_of_order(@holder)
  claim not is_point_of_order(@paused)

  // A barred member never holds the floor, or waits, with a point of order.
  claim if @holder is some(turn) and turn.kind is :point_of_order { not @barred.has(turn.member) }
  // allow(slow-guard): it's only tested as a saved floor is read, and that has no requests.
  claim every request in @waiting {
    if request.purpose is :point_of_order { not @barred.has(request.member) }
  }

  // A topic opens with a new number, so nobody is waiting on it yet.
  claim @last_topic >= agenda and every topic in @stack { topic.id <= @last_topic }
  claim every request in @waiting { (request.purpose.topic() else agenda) <= @last_topic }

pub Floor is store.Row

pub fn Floor.new() -> Floor { Floor {} }

// ## The five ways that a floor changes

// Does what a member asks, and returns what happened.
pub fn Floor.act(edit self, member: Member, action: Action) -> List<Event> fails Refusal {
  // A command is accepted exactly when the rules allow it, and a refused one changes nothing.
  claim succeeds == is_allowed(old self, member, action)
  claim if fails { identical(self, old self) }

  // The holder may always speak, and nobody else may.
  claim if action is :say(_) { succeeds == holds(old self, member) }

  // A barred member's point of order is refused. Anyone else's is taken up or waits for another,
  // unless they have the floor.
  claim if action == :ask(:point_of_order) and (old @barred).has(member) { fails Refusal.barred }
  claim if action == :ask(:point_of_order)
      and not (old @barred).has(member)
      and is_settled(old self)
      and not holds(old self, member) {
    is_point_of_order(@holder)
  }

  // An accepted command obeys the rules of each subject.
  claim fails or obeys_speech_rules(Act(old self, member, action, self, result))
  claim fails or obeys_turn_rules(Act(old self, member, action, self, result))
  claim fails or obeys_queue_rules(Act(old self, member, action, self, result))
  claim fails or obeys_topic_rules(Act(old self, member, action, self, result))
  claim fails or obeys_item_rules(Act(old self, member, action, self, result))
  claim fails or obeys_bar_rules(Act(old self, member, action, self, result))
  claim fails or obeys_limit_rules(Act(old self, member, action, self, result))

  // The rest is as for any change.
  claim if succeeds { is_settled(self) and keeps_time(self, result) }
  claim @setup == old @setup

  // This is no rule. It's for the proofs in floor/privacy.stet, which take the two halves in turn.
  claim match before_going_on(old self, :act(member, action)) {
    :happened(halfway, first) => succeeds
      and identical(self, after_going_on(halfway).0)
      and result == first + after_going_on(halfway).1
    :refused(reason) => fails given and given == reason
  }

  events = @carry_out(member, action)
  spec half = Act(old self, member, action, self, events)
  rest = @go_on()
  proof rules_carry_over(half, self, rest)
  events + rest
}

// A member who hangs up gives up their turn and their requests.
pub fn Floor.leave(edit self, member: Member) -> List<Event> {
  claim @holder?.member != member, @paused?.member != member
  spec line = (old @waiting).filter(request => request.member != member)
  claim only_moves_on(old self, line, old @under_way, self, result)

  // Nobody else loses anything.
  claim if old @holder is some(turn) and turn.member != member { has_turn(self, turn) }
  claim if old @paused is some(turn) and turn.member != member { has_turn(self, turn) }
  claim every request in old @waiting {
    request.member == member or is_accounted_for(request, self, result)
  }

  claim if is_idle(old self) { identical(self, old self) }

  // The rest is as for any change.
  claim is_settled(self), keeps_time(self, result), is_wordless(result, self)
  claim tells_of_turns(old @holder, old @paused, self, result)
  claim keeps_rulings_and_numbers(old self, self), @setup == old @setup
  claim identical(@ms_by_organization, old @ms_by_organization)
  claim if has_distinct_tickets(old self) { has_distinct_tickets(self) }

  events = @drop_member(member)
  spec halfway = self
  rest = @go_on()
  proof halves_add_up(old @holder, old @paused, halfway, events, self, rest)
  events + rest
}

// Counts this much time against the holder and the item. If that ends the turn, the rest counts
// against no member, since the next speaker hasn't been told yet.
pub fn Floor.pass_time(edit self, ms: Size, is_attended: Bool) -> List<Event> {
  // The clock runs for the holder, and stands still for a speaker who was interrupted.
  claim if old @holder is some(turn) {
    if ms < turn.ms_left {
      has_turn(self, Turn { ..turn, ms_left: turn.ms_left - ms })
    } else {
      result.has(:ended(turn, :time))
    }
  }

  claim if old @paused is some(turn) { has_turn(self, turn) }
  claim charges_holder(old self, ms, self)

  // The item loses just the time for which its clock ran, and the room is told if that was the
  // last.
  spec item = item_after_time(old self, ms, is_attended)
  claim only_moves_on(old self, old @waiting, item, self, result)
  claim tells_of_expiry(old @under_way, item, result)

  // The rest is as for any change.
  claim if is_settled(old self) { is_settled(self) }
  claim keeps_time(self, result), is_wordless(result, self)
  claim tells_of_turns(after_time(old @holder, ms), old @paused, self, result)
  claim keeps_rulings_and_numbers(old self, self), @setup == old @setup
  claim every request in old @waiting { is_accounted_for(request, self, result) }
  claim if has_distinct_tickets(old self) { has_distinct_tickets(self) }

  if @has_no_clock() { return [] }  // This is only for speed.
  events = @run_clocks(ms, is_attended)
  spec halfway = self
  prove @under_way == item
  prove tells_of_expiry(old @under_way, item, events)
  prove every event in events { event is :ended(_, _) | :expired(_) }
  rest = @go_on()
  prove rest.filter(event => event is :expired(_)) == []
  proof halves_add_up(after_time(old @holder, ms), old @paused, halfway, events, self, rest)
  events + rest
}

// Begins a sitting. The last one may have ended in a crash, so this clears the floor too.
pub fn Floor.reconvene(edit self, take setup: Setup) -> List<Event> {
  claim is_settled(self), is_idle(self), is_wordless(result, self)
  claim tells_of_turns(old @holder, old @paused, self, result)

  // Each organization's time, the bars, the limit and the numbering are all kept.
  claim identical(@ms_by_organization, old @ms_by_organization)
  claim keeps_rulings_and_numbers(old self, self), @setup == old setup

  // So are the open topics and the items, unless one had expired.
  claim only_moves_on(old self, [], old @under_way, self, result)
  claim if is_on_schedule(old self) and not is_expired(old @under_way) {
    identical(self, Floor { ..old self, setup: old setup, holder: none, paused: none, waiting: [] })
      and every event in result { event is :ended(_, :left) }
  }

  @setup = setup
  @clear()
}

// Ends a sitting, by counting the last of its time and clearing the floor. Nobody is called, even
// if that time ends a turn.
pub fn Floor.adjourn(edit self, ms: Size, is_attended: Bool) -> List<Event> {
  claim is_settled(self), is_idle(self), is_wordless(result, self)
  claim every event in result { event is not :granted(_) | :resumed(_) }
  claim tells_of_turns(after_time(old @holder, ms), old @paused, self, result)

  // The time is counted as for any tick, and the same is kept as for any restart.
  spec item = item_after_time(old self, ms, is_attended)
  claim only_moves_on(old self, [], item, self, result)
  claim charges_holder(old self, ms, self)
  claim keeps_rulings_and_numbers(old self, self), @setup == old @setup

  events = @run_clocks(ms, is_attended)
  events + @clear()
}

// ## What they share

// Everyone has hung up at once, so nobody is called.
fn Floor.clear(edit self) -> List<Event> {
  claim is_idle(self), only_moves_on(old self, [], old @under_way, self, result)
  claim tells_of_turns(old @holder, old @paused, self, result)

  var events = List<Event>()
  @waiting.clear()
  @end_paused_turn(:left, edit events)
  @end_turn(:left, edit events)
  events + @follow_agenda()
}

// The second half of a command, a hang-up or a tick. The agenda moves first, so that nobody is
// called to a topic that's closing.
fn Floor.go_on(edit self) -> List<Event> {
  claim is_settled(self), keeps_time(self, result), is_wordless(result, self)
  claim only_moves_on(old self, old @waiting, old @under_way, self, result)
  claim takes_nothing_away(old self, self, result)
  claim does_just_what_is_due(old self, self, result)
  claim identical(self, after_calling(after_agenda(old self).0).0)
  claim result == after_agenda(old self).1 + after_calling(after_agenda(old self).0).1

  events = @follow_agenda()
  events + @call_next()
}

// ## Saving

// Leaves out what may be long. A restart replaces the queues and the list of members, and the
// upcoming items are saved apart.
pub fn Floor.to_save(self) -> Floor {
  claim identical(result, Floor { ..self, setup: result.setup, waiting: [], upcoming: [] })

  Floor { ..self, setup: Setup { ..@setup, members: Frozen.of([]) }, waiting: [], upcoming: [] }
}

// Puts a saved floor and its items back together.
pub fn Floor.with_upcoming(self, take upcoming: List<Item>) -> Floor { Floor { ..self, upcoming } }

// ## What src/promises needs of the private fields

pub spec fn Floor.topics_opened(self) -> Int { @last_topic }

pub spec fn Floor.differs_only_in_limit_and_holder(self, other: Floor) -> Bool {
  identical(self, Floor { ..other, limit: @limit, holder: @holder })
}
