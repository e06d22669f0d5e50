// A change does what was asked, with the events `first`, and then goes on from `halfway`, with the
// `rest`. Here are the terms for what's known of each half, and the lemmas that carry that over to
// the whole. None of it states a rule.
part of floor

import ../events { Event, Item, ItemNumber, Request, Topic, Turn }
import ../member { Member }
import ../promises/allowed { is_allowed }
import ../promises/bars { obeys_bar_rules }
import ../promises/changes { Act, is_settled, keeps_rulings_and_numbers, only_moves_on }
import ../promises/clearing { clearing, closings, left_in_line, notices_for_all, turn_left_by_all }
import ../promises/items {
  begins, closed_for_time, is_begun_item, is_fresh, is_on_schedule, item_after, keeps_items,
  loses_no_item, numbers_items, obeys_item_rules, opens_item, runs_out, tells_of_items,
  upcoming_after,
}
import ../promises/limit { after_limit, obeys_limit_rules }
import ../promises/queues {
  has_distinct_tickets, in_line_after, is_accounted_for, keeps_queues, notices, notices_by,
  obeys_queue_rules, was_dropped,
}
import ../promises/speech { is_wordless, obeys_speech_rules }
import ../promises/topics {
  closed_by, keeps_topics, keeps_topics_in_time, obeys_topic_rules, open_after, topic_news,
}
import ../promises/turns { has_turn, is_point_of_order, obeys_turn_rules, tells_of_turns }

// ## The first half

// Nobody is called, paused or resumed, and no topic closes for lack of time.
spec fn stops_halfway(first: [Event]) -> Bool {
  not runs_out(first)
    and every event in first { event is not :granted(_) | :paused(_) | :resumed(_) }
}

// These rules don't wait for the second half.
spec fn meets_rules_already(half: Act) -> Bool {
  stops_halfway(half.events)
    and obeys_speech_rules(half)
    and obeys_turn_rules(half)
    and obeys_bar_rules(half)
    and obeys_limit_rules(half)
    and (half.after.holder is none
      or half.after.holder == after_limit(half.before.holder, half.action))
    and (half.after.paused is none or half.after.paused == half.before.paused)
    and every event in half.events {
      if event is :opened(topic) {
        half.action is :begin(_) and is_begun_item(topic, half.after, half.events)
      }
    }
}

spec fn has_queues_halfway(half: Act) -> Bool {
  Act { before, member, action, after, events } = half
  obeys_queue_rules(half)
    and if action is not :begin(_) {
      after.waiting == in_line_after(before, member, action)
        and notices(events) == notices_by(before, action)
    }
}

spec fn has_agenda_halfway(half: Act) -> Bool {
  Act { before, member, action, after, events } = half
  tells_of_items(half) and numbers_items(half) and loses_no_item(half) and match action {
    :begin(number) => has_just_begun(before, member, number, after, events)
    else => after.last_topic == before.last_topic
      and after.stack == open_after(before, action)
      and topic_news(events) == closed_by(member, action)
      and after.upcoming == upcoming_after(before, member, action)
      and after.under_way == item_after(before, action)
  }
}

// BEGIN has cleared the stack and opened its item, and nobody has been called yet.
spec fn has_just_begun(
  before: Floor,
  chair: Member,
  number: ItemNumber,
  after: Floor,
  events: [Event],
) -> Bool {
  begins(number, before, after, events)
    and keeps_topics(before, [], closings(before.stack, chair), after, events)
    and after.waiting == left_in_line(before.waiting, before.stack)
    and notices(events) == notices_for_all(before.waiting, before.stack)
    and is_fresh(after)
    and after.holder == turn_left_by_all(before.holder, before.stack)
    and after.paused == turn_left_by_all(before.paused, before.stack)
    and keeps_track(before, after, events)
}

// ## Clearing the stack

// These topics have closed, from the top down, and nothing else has happened.
spec fn has_cleared(
  before: Floor,
  cleared: [Topic],
  chair: Member?,
  after: Floor,
  events: [Event],
) -> Bool {
  after.waiting == left_in_line(before.waiting, cleared)
    and after.holder == turn_left_by_all(before.holder, cleared)
    and after.paused == turn_left_by_all(before.paused, cleared)
    and events == clearing(before.holder, before.paused, before.waiting, cleared, chair)
    and notices(events) == notices_for_all(before.waiting, cleared)
    and topic_news(events) == closings(cleared, chair)
    and runs_out(events) == (chair is none and cleared.size > 0)
    and every event in events { event is :ended(_, _) | :closed(_, _) | :dropped(_, _, _) }
}

// Each turn and request that has gone has its event, and no two that are left share a ticket.
spec fn keeps_track(before: Floor, after: Floor, events: [Event]) -> Bool {
  tells_of_turns(before.holder, before.paused, after, events)
    and (if has_distinct_tickets(before) { has_distinct_tickets(after) })
    and every request in before.waiting {
      after.waiting.has(request) or was_dropped(request, events)
    }
}

// ## The second half

// No turn ends and no request is lost or added, and what a chair has ruled stays as it was.
spec fn takes_nothing_away(halfway: Floor, after: Floor, rest: [Event]) -> Bool {
  tells_of_turns(halfway.holder, halfway.paused, after, rest)
    and (if halfway.holder is some(turn) { has_turn(after, turn) })
    and (if halfway.paused is some(turn) { has_turn(after, turn) })
    and (every event in rest { event is not :ended(_, _) | :expired(_) })
    and (every request in halfway.waiting { is_accounted_for(request, after, rest) })
    and (every request in after.waiting { halfway.waiting.has(request) })
    and (if has_distinct_tickets(halfway) { has_distinct_tickets(after) })
    and keeps_rulings_and_numbers(halfway, after)
    and identical(after.ms_by_organization, halfway.ms_by_organization)
}

// A point of order gets the floor, an item that has just opened stays open, and a floor that's
// already settled is left alone.
spec fn does_just_what_is_due(halfway: Floor, after: Floor, rest: [Event]) -> Bool {
  has_objection = is_point_of_order(halfway.holder)
    or halfway.waiting.any(request => request.purpose is :point_of_order)
  (if has_objection { is_point_of_order(after.holder) })
    and (if is_settled(halfway) and is_on_schedule(halfway) {
      identical(after, halfway) and rest == []
    })
    and if is_fresh(halfway) {
      not runs_out(rest)
        and topic_news(rest) == []
        and (after.stack, after.last_topic) == (halfway.stack, halfway.last_topic)
    }
}

// ## The whole

// `half` is what carry_out made of a command, and go_on then did the `rest`.
proof fn rules_carry_over(half: Act, after: Floor, rest: [Event]) {
  require is_allowed(half.before, half.member, half.action)
  require meets_rules_already(half), has_queues_halfway(half), has_agenda_halfway(half)
  require only_moves_on(half.after, half.after.waiting, half.after.under_way, after, rest)
  require takes_nothing_away(half.after, after, rest),
    does_just_what_is_due(half.after, after, rest)
  require is_wordless(rest, after)

  spec act = Act(half.before, half.member, half.action, after, half.events + rest)
  claim obeys_speech_rules(act)
  claim obeys_turn_rules(act)
  claim obeys_queue_rules(act)
  claim obeys_topic_rules(act)
  claim obeys_item_rules(act)
  claim obeys_bar_rules(act)
  claim obeys_limit_rules(act)

  holder = after_limit(half.before.holder, half.action)
  halves_add_up(holder, half.before.paused, half.after, half.events, after, rest)
  prove every request in after.waiting { half.after.waiting.has(request) }
  if half.action is :begin(_) {
    prove (after.stack, after.under_way) == (half.after.stack, half.after.under_way)
    prove after.upcoming == half.after.upcoming
    prove every item: Item {
      if opens_item(item, half.after, half.events) { opens_item(item, after, act.events) }
    }

    prove every event in half.events {
      if event is :opened(topic) { is_begun_item(topic, after, act.events) }
    }
  }
}

// `holder` and `paused` are the turns from before the change.
proof fn halves_add_up(
  holder: Turn?,
  paused: Turn?,
  halfway: Floor,
  first: [Event],
  after: Floor,
  rest: [Event],
) {
  require tells_of_turns(holder, paused, halfway, first), stops_halfway(first)
  require only_moves_on(halfway, halfway.waiting, halfway.under_way, after, rest)
  require takes_nothing_away(halfway, after, rest)

  spec events = first + rest
  claim tells_of_turns(holder, paused, after, events)
  claim runs_out(events) == runs_out(rest)
  claim topic_news(events) == topic_news(first) + topic_news(rest)
  claim notices(events) == notices(first) + notices(rest)
  claim keeps_topics_in_time(halfway, halfway.stack, topic_news(first), after, events)
  claim keeps_items(halfway.upcoming, halfway.under_way, halfway.stack, after, events)
  claim every item in halfway.upcoming {
    after.upcoming.has(item) or opens_item(item, after, events)
  }

  spec cleared = closed_for_time(halfway.stack, rest)
  claim keeps_queues(halfway.waiting, notices(first), cleared, after, events)
  claim every request in halfway.waiting { is_accounted_for(request, after, events) }
  claim every request: Request {
    if was_dropped(request, first) { was_dropped(request, events) }
  }
}
