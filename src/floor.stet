// The rules of the floor: who holds it, who is waiting, and who goes next. Nothing here uses a
// port, and other modules can only change a Floor through its public methods.
import server/store
import ./events { Ending, Event, Kind, Request, Ticket, Turn }
import ./member { Member }
import ./refusal { Refusal }
import ./words { Words }

pub type Action = ask(Kind) | withdraw(Ticket) | say(Words) | finish

pub type Floor {
  pub readonly holder: Turn? = none,
  pub readonly waiting: List<Request> = [],
  pub readonly last_ticket: Ticket = 0,
}

pub Floor is store.Row

pub fn Floor.new() -> Floor { Floor {} }

// Does what a member asks, and returns what happened.
pub fn Floor.act(edit self, member: Member, action: Action) -> List<Event> fails Refusal {
  var events = List<Event>()
  match action {
    :ask(kind) => @ask(member, kind)
    :withdraw(ticket) => @withdraw(member, ticket)
    :say(words) => events.push(:said(@turn_of(member), words))
    :finish => {
      _ = @turn_of(member)
      @end_turn(:done, edit events)
    }
  }

  @call_next(edit events)
  events
}

// A member who hangs up gives up their turn and their requests.
pub fn Floor.leave(edit self, member: Member) -> List<Event> {
  var events = List<Event>()
  @waiting.retain(request => request.member != member)
  if @holder?.member == member { @end_turn(:left, edit events) }
  @call_next(edit events)
  events
}

// Everyone hangs up at once, so nobody is called.
pub fn Floor.recess(edit self) -> List<Event> {
  var events = List<Event>()
  @waiting.clear()
  @end_turn(:left, edit events)
  events
}

// ## Waiting

fn Floor.ask(edit self, member: Member, kind: Kind) {
  if @waiting.any(request => request.member == member and request.kind == kind) {
    fail Refusal.already_waiting
  }

  @last_ticket += 1
  @waiting.push(Request { ticket: @last_ticket, member, kind })
}

fn Floor.withdraw(edit self, member: Member, ticket: Ticket) {
  index = @waiting.find_where(request => request.ticket == ticket and request.member == member)
    else fail Refusal.no_such_request
  _ = @waiting.remove(index)
}

// The request with the lowest priority goes first.
fn priority(request: Request) -> (Int, Ticket) { (request.kind.rank, request.ticket) }

// ## Turns

fn Floor.turn_of(self, member: Member) -> Turn {
  if @holder is some(turn) and turn.member == member { turn } else { fail Refusal.not_your_floor }
}

fn Floor.end_turn(edit self, ending: Ending, edit events: List<Event>) {
  if @holder.take() is some(turn) { events.push(:ended(turn, ending)) }
}

// Gives the floor to whoever should have it now.
fn Floor.call_next(edit self, edit events: List<Event>) {
  if @holder is not none { return }
  index = @waiting.find_min_by(request => priority(request)) else return
  request = @waiting.remove(index)
  turn = Turn { member: request.member, kind: request.kind }
  @holder = turn
  events.push(:granted(turn))
}
