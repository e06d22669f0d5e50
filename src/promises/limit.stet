// The limit on turns.
import ../events { Event, LimitMs, Turn }
import ../floor { Action, Floor }
import ../member { Member }
import ./topics { top_of }
import ./turns { is_point_of_order }

// No question, reply or new topic begins with more time than the limit.
pub spec fn calls_within_limit(events: [Event], after: Floor) -> Bool {
  every event in events {
    if event is :granted(turn) and after.limit is some(limit) {
      turn.ms_left <= limit or turn.kind is :point_of_order
    }
  }
}

pub spec fn limit_after(floor: Floor, action: Action) -> LimitMs? {
  match action {
    :limit(ms) => ms
    :lift_limit => none
    else => floor.limit
  }
}

// The holder's turn once an accepted action has cut it down, if it does.
pub spec fn after_limit(holder: Turn?, action: Action) -> Turn? {
  if action is :limit(ms) and holder is some(turn) and not is_point_of_order(holder) {
    Turn { ..turn, ms_left: min(turn.ms_left, ms) }
  } else {
    holder
  }
}

// All that the room is told of an accepted LIMIT.
pub spec fn limit_news(floor: Floor, chair: Member, action: Action) -> [Event] {
  topic = top_of(floor.stack)
  :limit(ms) = action else return [Event.unlimited(chair, topic)]
  if after_limit(floor.holder, action) is some(turn) and floor.holder != turn {
    [Event.limited(ms, chair, topic), :shortened(turn)]
  } else {
    [Event.limited(ms, chair, topic)]
  }
}

// Nobody loses their turn or their place in line, and nobody gains time.
pub spec fn keeps_everyone(before: Floor, after: Floor) -> Bool {
  after.waiting == before.waiting and after.paused == before.paused and match before.holder {
    some(was) => after.holder is some(turn)
      and (turn.member, turn.kind, turn.topic) == (was.member, was.kind, was.topic)
      and turn.ms_left <= was.ms_left
    none => after.holder is none
  }
}
