// Compares the floor with a plain model of the spec, which calls none of its code.
import ./events { Event, Kind, Purpose }
import ./floor { Action, Floor, Setup, TurnLengths }
import ./member { Member }

// There are few members and topics, and turns are short, so that steps often meet and often tie.
table Who | organization: Str {
  ann     | "acme"
  al      | "acme"
  bo      | "bolt"
  cy      | "core"
}

type Small = Int where 0 <= it <= 3

// `below` counts down the stack from the current topic.
type Step =
  | ask(Who, Kind, below: Small)
  | ask_now(Who, Kind)
  | withdraw(Who, age: Small)
  | say(Who)
  | finish
  | cut
  | close(below: Small)
  | hang_up(Who)
  | wait(ms: Small)

table turn_length(kind: Kind) -> Int {
  :point_of_order => 2
  :question       => 3
  :reply          => 4
  :new_topic      => 5
}

data Waiter { ticket: Int, who: Who, kind: Kind }
data Discussion { id: Int, depth: Int = 0, queue: List<Waiter> = [] }
data Speaker { who: Who, kind: Kind, topic: Int, ms_left: Int }

type Model {
  discussions: List<Discussion> = [Discussion { id: 0 }],
  objections: List<Waiter> = [],
  speakers: List<Speaker> = [],  // The last has the floor, and any before it was interrupted.
  spoken: List<Who> = [],        // Who had the floor in each millisecond.
  tickets: Int = 0,
  topics: Int = 0,
}

fn Model.top(self) -> Int { @discussions.size - 1 }

fn Model.level(self, below: Int) -> Int { @top() - below % @discussions.size }

fn Model.ask(edit self, who: Who, kind: Kind, level: Int) -> Bool {
  if kind is :point_of_order and @speakers.last()?.who == who { return false }
  if kind is :new_topic and @discussions[level].depth == 32 { return false }
  if kind is not :point_of_order and @waiters().count(waiter => waiter.who == who) >= 20 {
    return false
  }

  edit queue = if kind is :point_of_order { @objections } else { @discussions[level].queue }
  if queue.any(waiter => waiter.who == who and waiter.kind == kind) { return false }
  @tickets += 1
  queue.push(Waiter { ticket: @tickets, who, kind })
  true
}

fn Model.remove_waiters(edit self, matches: fn(Waiter) -> Bool) {
  @objections.retain(waiter => not matches(waiter))
  for edit discussion in @discussions { discussion.queue.retain(waiter => not matches(waiter)) }
}

fn Model.waiters(self) -> List<Waiter> { @objections + @discussions.flat_map(each => each.queue) }

fn Model.wait(edit self, ms: Int) {
  for _ in 0..ms {
    edit speaker = @speakers.last() else return
    @spoken.push(speaker.who)
    speaker.ms_left -= 1
    if speaker.ms_left == 0 {
      _ = @speakers.pop()
      return
    }
  }
}

fn Model.least_heard(self, queue: [Waiter], kind: Kind) -> Waiter? {
  queue
    .filter(waiter => waiter.kind == kind)
    .sorted_by(waiter => @spoken.count(who => who.organization == waiter.who.organization))
    .first()
}

fn Model.next_waiter(self) -> Waiter? {
  if @speakers.last()?.kind == Kind.point_of_order { return none }
  if @least_heard(@objections, :point_of_order) is some(objector) { return objector }
  if not @speakers.is_empty() { return none }
  queue = @discussions[@top()].queue
  @least_heard(queue, :question)
    else @least_heard(queue, :reply)
    else @least_heard(queue, :new_topic)
}

fn Model.call_next(edit self) {
  Waiter { ticket, who, kind } = @next_waiter() else return
  @remove_waiters(waiter => waiter.ticket == ticket)
  if kind is :new_topic {
    @topics += 1
    @discussions.push(Discussion { id: @topics, depth: @discussions[@top()].depth + 1 })
  }

  @speakers.push(Speaker { who, kind, topic: @discussions[@top()].id, ms_left: turn_length(kind) })
}

fn Who.member(self) -> Member { Member { name: @name, organization: @organization } }

table purpose(kind: Kind, topic: Int) -> Purpose {
  :point_of_order | _ => :point_of_order
  :question       | _ => :question(topic)
  :reply          | _ => :reply(topic)
  :new_topic      | _ => :new_topic(topic, "a title")
}

// Has the member act, and expects that to be refused unless it `is_allowed`.
fn attempt(edit floor: Floor, who: Who, action: Action, is_allowed: Bool) -> List<Event> {
  events = floor.act(who.member(), action) catch _ {
    expect not is_allowed
    return []
  }

  expect is_allowed
  events
}

// Takes the step in both, and returns the floor's events.
fn take_step(edit floor: Floor, edit model: Model, step: Step) -> List<Event> {
  match step {
    :ask_now(who, kind) => take_step(edit floor, edit model, :ask(who, kind, 0))
    :ask(who, kind, below) => {
      level = model.level(below)
      action = Action.ask(purpose(kind, model.discussions[level].id))
      attempt(edit floor, who, action, model.ask(who, kind, level))
    }
    :withdraw(who, age) => {
      ticket = model.tickets - age
      is_theirs = model.waiters().any(waiter => waiter.ticket == ticket and waiter.who == who)
      if is_theirs { model.remove_waiters(waiter => waiter.ticket == ticket) }
      attempt(edit floor, who, :withdraw(ticket), is_theirs)
    }
    :say(who) => attempt(edit floor, who, :say("hello"), model.speakers.last()?.who == who)
    :finish => {
      speaker = model.speakers.pop()
      attempt(edit floor, speaker?.who else :ann, :finish, speaker is not none)
    }
    :cut => {
      speaker = model.speakers.pop()
      attempt(edit floor, :cy, :cut((speaker?.who else Who.ann).member()), speaker is not none)
    }
    :close(below) => {
      level = model.level(below)
      if level == 0 { return attempt(edit floor, :cy, :close(0), false) }
      Discussion { id, queue, .. } = model.discussions.remove(level)
      model.speakers.retain(speaker => speaker.topic != id or speaker.kind is :point_of_order)
      events = attempt(edit floor, :cy, :close(id), true)
      expect events.filter(event => event is :dropped(_, _, _))
        == queue.map(waiter => Event.dropped(waiter.who.member(), waiter.ticket, id))
      events
    }
    :hang_up(who) => {
      model.remove_waiters(waiter => waiter.who == who)
      model.speakers.retain(speaker => speaker.who != who)
      floor.leave(who.member())
    }
    :wait(ms) => {
      model.wait(ms)
      floor.pass_time(ms)
    }
  }
}

// What a listener believes, going only by what's announced.
type Room { speaking: events.Turn? = none, paused: events.Turn? = none }

fn Room.hear(edit self, event: Event) {
  match event {
    :granted(turn) => expect replace(edit @speaking, turn) is none
    :said(turn, _) => expect @speaking?.member == turn.member
    :paused(turn) => {
      expect @speaking.take()?.member == turn.member
      expect replace(edit @paused, turn) is none
    }
    :resumed(turn) => {
      expect @paused.take() == turn
      expect replace(edit @speaking, turn) is none
    }
    :ended(turn, _) => {
      if @paused == turn { @paused = none } else { expect @speaking.take()?.member == turn.member }
    }
    :joined(_) | :left(_) | :opened(_) | :closed(_, _) | :dropped(_, _, _) => {}
  }
}

test "the floor agrees with the model, and the room can follow it" (steps: List<Step>) {
  var floor = Floor.new(), model = Model {}, room = Room {}
  lengths = TurnLengths { point_of_order: 2, question: 3, reply: 4, new_topic: 5 }
  _ = floor.reconvene(Setup { chairs: [Who.cy.member()], lengths })
  for step in steps {
    for event in take_step(edit floor, edit model, step) { room.hear(event) }
    model.call_next()

    turns = [floor.paused, floor.holder].filter_map(turn => turn)
    expect turns.map(turn => (turn.member, turn.kind, turn.topic, Int(turn.ms_left)))
      == model.speakers.map(each => (each.who.member(), each.kind, each.topic, each.ms_left))
    expect floor.stack.map(topic => topic.id) == model.discussions[1..].map(each => each.id)
    expect floor.waiting.map(request => request.ticket)
      == model.waiters().map(waiter => waiter.ticket).sorted()
    expect room.speaking?.member == floor.holder?.member and room.paused == floor.paused
  }
}
