// Compares the floor, and what's announced of it, with the plain model in model.tests.
import ./events { Event }
import ./floor { Floor, Setup, TurnLengths }
import ./model { chair, lines_for, Model, Step, Who, with_agenda }
import ./protocol

// An item lasts at least a second.
const tick_ms = 1_000

fn reconvene(edit floor: Floor) -> List<Event> {
  lengths = TurnLengths {
    point_of_order: 2 * tick_ms,
    question: 3 * tick_ms,
    reply: 4 * tick_ms,
    new_topic: 5 * tick_ms,
  }

  members = Frozen.of(Who.all.map(who => who.member()))
  floor.reconvene(Setup { members, chairs: [chair.member()], lengths })
}

// The floor has no events for a sign-in.
fn arrive(edit model: Model, who: Who) {
  model.join(who)
  model.news.clear()
}

// Takes the step in both, and returns the floor's events.
fn take_step(edit floor: Floor, edit model: Model, step: Step) -> List<Event> {
  match model.choose(step) {
    :send(who, action) => {
      arrive(edit model, who)
      reply = model.act(who, action)
      events = floor.act(who.member(), action) catch reason {
        expect reply == "ERR {reason.name}"
        return []
      }

      expect reply.starts_with("OK")
      events
    }
    :dial_in(who) => {
      arrive(edit model, who)
      []
    }
    :hang_up(who) => {
      model.hang_up(who)
      floor.leave(who.member())
    }
    :wait(ms) => {
      model.wait(ms)
      model.save()
      floor.pass_time(ms, model.is_attended())
    }
    :restart(stop) => {
      model.restart(stop)
      reconvene(edit floor)
    }
  }
}

// What a listener believes, going only by what's announced.
type Room { speaking: events.Turn? = none, paused: events.Turn? = none }

fn Room.hear(edit self, event: Event) {
  match event {
    :granted(turn) => expect replace(edit @speaking, turn) is none
    :said(turn, _) | :shortened(turn) => expect @speaking?.member == turn.member
    :paused(turn) => {
      expect @speaking.take()?.member == turn.member
      expect replace(edit @paused, turn) is none
    }
    :resumed(turn) => {
      expect @paused.take() == turn
      expect replace(edit @speaking, turn) is none
    }
    :ended(turn, _) => {
      if @paused == turn { @paused = none } else { expect @speaking.take()?.member == turn.member }
    }
    :joined(_) | :left(_) | :opened(_) | :closed(_, _) | :dropped(_, _, _) => {}
    :barred(_, _, _) | :unbarred(_, _, _) | :limited(_, _, _) | :unlimited(_, _) => {}
    :listed(_) | :struck(_, _) | :begun(_) | :expired(_) | :extended(_, _, _) => {}
  }
}

test "the floor agrees with the model, and the room can follow it" (steps: List<Step>) {
  var floor = Floor.new(), model = Model { tick_ms }, room = Room {}
  _ = reconvene(edit floor)
  for step in each(steps, with_agenda(steps)) {
    events = take_step(edit floor, edit model, step)
    for event in events { room.hear(event) }

    news = replace(edit model.news, [])
    for who in Who.all {
      expect events.filter_map(event => protocol.announce(event, who.member()))
        == lines_for(who, news)
    }

    turns = [floor.paused, floor.holder].filter_map(turn => turn)
    expect turns.map(turn => (turn.member, turn.kind, turn.topic, Int(turn.ms_left)))
      == model.speakers.map(each => (each.who.member(), each.kind, each.topic, each.ms_left))
    expect floor.stack.map(topic => topic.id) == model.discussions[1..].map(each => each.id)
    expect floor.waiting.map(request => request.ticket)
      == model.waiters().map(waiter => waiter.ticket).sorted()
    expect room.speaking?.member == floor.holder?.member and room.paused == floor.paused
  }
}
