// The rules of the floor: who holds it, who is waiting, and who goes next. Nothing here uses a
// port, and other modules can only change a Floor through its public methods.
import server/store
import ./events { Ending, Event, Kind, Request, Ticket, Turn, TurnMs }
import ./member { Label, Member }
import ./refusal { Refusal }
import ./words { Words }

pub type Action = ask(Kind) | withdraw(Ticket) | say(Words) | finish

pub data TurnLengths {
  point_of_order: TurnMs = 30_000,
  question: TurnMs = 60_000,
  reply: TurnMs = 120_000,
}

fn TurnLengths.of_kind(self, kind: Kind) -> TurnMs {
  match kind {
    :point_of_order => @point_of_order
    :question => @question
    :reply => @reply
  }
}

pub type Floor {
  pub readonly lengths: TurnLengths = TurnLengths {},
  pub readonly holder: Turn? = none,
  pub readonly paused: Turn? = none,  // The turn that a point of order has interrupted.
  pub readonly waiting: List<Request> = [],
  pub readonly last_ticket: Ticket = 0,
  pub readonly ms_by_organization: Map<Label, Int> = Map(),
}

pub Floor is store.Row

pub fn Floor.new() -> Floor { Floor {} }

// Does what a member asks, and returns what happened.
pub fn Floor.act(edit self, member: Member, action: Action) -> List<Event> fails Refusal {
  var events = List<Event>()
  match action {
    :ask(kind) => @ask(member, kind)
    :withdraw(ticket) => @withdraw(member, ticket)
    :say(words) => events.push(:said(@turn_of(member), words))
    :finish => {
      _ = @turn_of(member)
      @end_turn(:done, edit events)
    }
  }

  @call_next(edit events)
  events
}

// A member who hangs up gives up their turn and their requests.
pub fn Floor.leave(edit self, member: Member) -> List<Event> {
  var events = List<Event>()
  @waiting.retain(request => request.member != member)
  if @paused?.member == member { @end_paused_turn(:left, edit events) }
  if @holder?.member == member { @end_turn(:left, edit events) }
  @call_next(edit events)
  events
}

// Counts this much time against the holder. If that ends their turn, the rest counts against
// nobody, since the next speaker hasn't been told yet.
pub fn Floor.pass_time(edit self, ms: Size) -> List<Event> {
  var events = List<Event>()
  edit turn = @holder else return events
  @ms_by_organization.get_or_insert(turn.member.organization, 0) += min(ms, turn.ms_left)
  if ms < turn.ms_left { turn.ms_left -= ms } else { @end_turn(:time, edit events) }
  @call_next(edit events)
  events
}

// Clears the floor for a new sitting. Everyone has hung up at once, so nobody is called.
pub fn Floor.reconvene(edit self, lengths: TurnLengths) -> List<Event> {
  var events = List<Event>()
  @lengths = lengths
  @waiting.clear()
  @end_paused_turn(:left, edit events)
  @end_turn(:left, edit events)
  events
}

// ## Waiting

fn Floor.ask(edit self, member: Member, kind: Kind) {
  if kind is :point_of_order and @holder?.member == member { fail Refusal.already_speaking }
  if @waiting.any(request => request.member == member and request.kind == kind) {
    fail Refusal.already_waiting
  }

  @last_ticket += 1
  @waiting.push(Request { ticket: @last_ticket, member, kind })
}

fn Floor.withdraw(edit self, member: Member, ticket: Ticket) {
  index = @waiting.find_where(request => request.ticket == ticket and request.member == member)
    else fail Refusal.no_such_request
  _ = @waiting.remove(index)
}

// How long an organization's members have held the floor.
pub fn Floor.ms_spoken(self, organization: Label) -> Int {
  @ms_by_organization.get(organization) else 0
}

// Requests are called in this order, lowest first. It changes as people speak.
fn Floor.place(self, request: Request) -> (Int, Int, Ticket) {
  (request.kind.rank, @ms_spoken(request.member.organization), request.ticket)
}

// ## Turns

fn Floor.turn_of(self, member: Member) -> Turn {
  if @holder is some(turn) and turn.member == member { turn } else { fail Refusal.not_your_floor }
}

fn Floor.end_turn(edit self, ending: Ending, edit events: List<Event>) {
  if @holder.take() is some(turn) { events.push(:ended(turn, ending)) }
}

fn Floor.end_paused_turn(edit self, ending: Ending, edit events: List<Event>) {
  if @paused.take() is some(turn) { events.push(:ended(turn, ending)) }
}

// Gives the floor to whoever should have it now. That's a point of order, or else the speaker who
// was interrupted, or else the first in line.
fn Floor.call_next(edit self, edit events: List<Event>) {
  if @waiting.any(request => request.kind is :point_of_order) {
    @pause(edit events)
  } else {
    @resume(edit events)
  }

  if @holder is not none { return }
  index = @waiting.find_min_by(request => @place(request)) else return
  @grant(@waiting.remove(index), edit events)
}

// One point of order doesn't interrupt another, so no more than one turn is ever paused.
fn Floor.pause(edit self, edit events: List<Event>) {
  if @holder is some(turn) and turn.kind is not :point_of_order {
    events.push(:paused(turn))
    @paused = @holder.take()
  }
}

fn Floor.resume(edit self, edit events: List<Event>) {
  if @holder is none and @paused is some(turn) {
    events.push(:resumed(turn))
    @holder = @paused.take()
  }
}

fn Floor.grant(edit self, request: Request, edit events: List<Event>) {
  turn = Turn {
    member: request.member,
    kind: request.kind,
    ms_left: @lengths.of_kind(request.kind),
  }

  @holder = turn
  events.push(:granted(turn))
}
