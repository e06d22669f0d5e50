// How turns begin, pause and end, and how their time is counted.
import ../events { Event, Kind, Topic, TopicId, Turn }
import ../floor { Floor, TurnLengths }
import ../member { Member }
import ./changes { Act }
import ./limit { after_limit }
import ./topics { top_of }

// ## Rules

pub spec fn obeys_turn_rules(act: Act) -> Bool {
  keeps_running_turn(act)
    and keeps_paused_turn(act)
    and ends_turn_when_asked(act)
    and tells_of_each_turn(act)
    and charges_nobody(act)
}

// The holder keeps exactly the time that they have, unless they or a chair end the turn, or LIMIT
// cuts it down.
spec fn keeps_running_turn(act: Act) -> Bool {
  turn = act.before.holder else return true
  has_turn(act.after, turn)
    or (act.action == :finish and act.member == turn.member)
    or (act.is_by_chair() and match act.action {
      :cut(speaker) => speaker == turn.member
      :close(id) => id == turn.topic
      :bar(target) => target == turn.member and turn.kind is :point_of_order
      :begin(_) => is_about_any(turn, act.before.stack)
      :limit(_) => after_limit(turn, act.action) is some(cut) and has_turn(act.after, cut)
      else => false
    })
}

// An interrupted speaker keeps exactly the time that they have, unless a chair closes their topic.
spec fn keeps_paused_turn(act: Act) -> Bool {
  turn = act.before.paused else return true
  has_turn(act.after, turn)
    or (act.is_by_chair() and match act.action {
      :close(id) => id == turn.topic
      :begin(_) => is_about_any(turn, act.before.stack)
      else => false
    })
}

// DONE and CUT end the holder's turn, and so does barring them during their point of order.
spec fn ends_turn_when_asked(act: Act) -> Bool {
  turn = act.before.holder else return true
  match act.action {
    :finish => act.events.has(:ended(turn, :done))
    :cut(_) => act.events.has(:ended(turn, :cut))
    :bar(target) if target == turn.member and turn.kind is :point_of_order =>
      act.events.has(:ended(turn, :cut))
    else => true
  }
}

// The room hears of every turn that begins, pauses, resumes or ends, with its true time.
spec fn tells_of_each_turn(act: Act) -> Bool {
  holder = after_limit(act.before.holder, act.action)
  tells_of_turns(holder, act.before.paused, act.after, act.events)
}

// Only the clock adds to an organization's time.
spec fn charges_nobody(act: Act) -> Bool {
  identical(act.after.ms_by_organization, act.before.ms_by_organization)
}

// ## Turns

pub spec fn is_point_of_order(turn: Turn?) -> Bool {
  turn is some(it) and it.kind is :point_of_order
}

// A point of order is about procedure, whichever topic was current when it began.
pub spec fn is_about(turn: Turn, id: TopicId) -> Bool {
  turn.topic == id and turn.kind is :question | :reply | :new_topic
}

pub spec fn is_about_any(turn: Turn, topics: [Topic]) -> Bool {
  topics.any(topic => is_about(turn, topic.id))
}

// This very turn, with the same time left, is either running or paused.
pub spec fn has_turn(floor: Floor, turn: Turn) -> Bool {
  floor.holder == turn or floor.paused == turn
}

// The turn may be running or paused.
pub spec fn has_turn_on(floor: Floor, member: Member, id: TopicId) -> Bool {
  (floor.holder is some(turn) and turn.member == member and is_about(turn, id))
    or (floor.paused is some(turn) and turn.member == member and is_about(turn, id))
}

// ## Time

// The holder's turn once this much time has passed. One that has run out is left as it was.
pub spec fn after_time(holder: Turn?, ms: Size) -> Turn? {
  if holder is some(turn) and ms < turn.ms_left {
    Turn { ..turn, ms_left: turn.ms_left - ms }
  } else {
    holder
  }
}

pub spec fn time_used(floor: Floor, member: Member) -> Int {
  floor.ms_by_organization.get(member.organization) else 0
}

// Only the holder's organization is charged, and only for time that they had the floor.
pub spec fn charges_holder(before: Floor, ms: Size, after: Floor) -> Bool {
  every member: Member {
    charge = if before.holder is some(turn) and turn.member.organization == member.organization {
      min(ms, turn.ms_left)
    } else {
      0
    }

    time_used(after, member) == time_used(before, member) + charge
  }
}

spec fn starting_length(floor: Floor, kind: Kind) -> Int {
  usual = whole_length(floor.setup.lengths, kind)
  match floor.limit {
    some(limit) if kind is :question | :reply | :new_topic and limit < usual => limit
    else => usual
  }
}

spec fn whole_length(lengths: TurnLengths, kind: Kind) -> Int {
  match kind {
    :point_of_order => lengths.point_of_order
    :question => lengths.question
    :reply => lengths.reply
    :new_topic => lengths.new_topic
  }
}

// ## What the room is told

// The events are true to the turns, and leave out no change to them. `holder` and `paused` are the
// turns from before. Whole turns are compared, so each time in an event is the one on the floor.
pub spec fn tells_of_turns(holder: Turn?, paused: Turn?, after: Floor, events: [Event]) -> Bool {
  (every event in events { is_true_of_turns(event, holder, paused, after) })
    and (every event in events {
      // An ended turn is over, though the same member may begin another just like it.
      if event is :ended(turn, _) and has_turn(after, turn) { events.has(:granted(turn)) }
    })
    and (if after.holder is some(turn) and holder != turn {
      events.has(:granted(turn)) or events.has(:resumed(turn))
    })
    and (if after.paused is some(turn) and paused != turn { events.has(:paused(turn)) })
    and (if holder is some(turn) and not has_turn(after, turn) { tells_of_end(events, turn) })
    and (if paused is some(turn) and not has_turn(after, turn) { tells_of_end(events, turn) })
}

spec fn is_true_of_turns(event: Event, holder: Turn?, paused: Turn?, after: Floor) -> Bool {
  match event {
    :granted(turn) => after.holder == turn
      and turn.topic == top_of(after.stack)
      and turn.ms_left == starting_length(after, turn.kind)
    :said(turn, _) | :shortened(turn) => holder == turn
    :paused(turn) => holder == turn and after.paused == turn
    :resumed(turn) => paused == turn and after.holder == turn
    :ended(turn, _) => holder == turn or paused == turn
    :joined(_) | :left(_) => false
    :opened(_) | :closed(_, _) | :dropped(_, _, _) | :barred(_, _, _) | :unbarred(_, _, _) => true
    :listed(_) | :struck(_, _) | :begun(_) | :expired(_) | :extended(_, _, _) => true
    :limited(_, _, _) | :unlimited(_, _) => true
  }
}

spec fn tells_of_end(events: [Event], turn: Turn) -> Bool {
  any event in events { event is :ended(ended, _) and ended == turn }
}
