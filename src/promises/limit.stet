// The limit on turns.
import ../events { Event, Turn }
import ../floor { Action, Floor }
import ../member { Member }
import ./changes { Act, is_settled }
import ./items { is_on_schedule }
import ./topics { top_of }
import ./turns { is_point_of_order }

// ## Rules

pub spec fn obeys_limit_rules(act: Act) -> Bool {
  changes_limit_when_asked(act) and limit_only_shortens(act)
}

// Only LIMIT changes the limit.
spec fn changes_limit_when_asked(act: Act) -> Bool {
  match act.action {
    :limit(ms) => act.after.limit == ms
    :lift_limit => act.after.limit is none
    else => act.after.limit == act.before.limit
  }
}

// On a floor that any change has left, LIMIT does nothing else but cut down the holder's turn.
spec fn limit_only_shortens(act: Act) -> Bool {
  Act { before, member, action, after, events } = act
  if action is :limit(_) | :lift_limit and is_settled(before) and is_on_schedule(before) {
    keeps_everyone(before, after)
      and after.holder == after_limit(before.holder, action)
      and after.differs_only_in_limit_and_holder(before)
      and events == limit_news(before, member, action)
  }
}

// ## Terms

// No question, reply or new topic begins with more time than the limit.
pub spec fn calls_within_limit(events: [Event], after: Floor) -> Bool {
  every event in events {
    if event is :granted(turn) and after.limit is some(limit) {
      turn.ms_left <= limit or turn.kind is :point_of_order
    }
  }
}

// The holder's turn once an accepted action has cut it down, if it does.
pub spec fn after_limit(holder: Turn?, action: Action) -> Turn? {
  if action is :limit(ms) and holder is some(turn) and not is_point_of_order(holder) {
    Turn { ..turn, ms_left: min(turn.ms_left, ms) }
  } else {
    holder
  }
}

// All that the room is told of an accepted LIMIT.
spec fn limit_news(floor: Floor, chair: Member, action: Action) -> [Event] {
  topic = top_of(floor.stack)
  :limit(ms) = action else return [Event.unlimited(chair, topic)]
  if after_limit(floor.holder, action) is some(turn) and floor.holder != turn {
    [Event.limited(ms, chair, topic), :shortened(turn)]
  } else {
    [Event.limited(ms, chair, topic)]
  }
}

// Nobody loses their turn or their place in line, and nobody gains time.
spec fn keeps_everyone(before: Floor, after: Floor) -> Bool {
  after.waiting == before.waiting and after.paused == before.paused and match before.holder {
    some(was) => after.holder is some(turn)
      and (turn.member, turn.kind, turn.topic) == (was.member, was.kind, was.topic)
      and turn.ms_left <= was.ms_left
    none => after.holder is none
  }
}
