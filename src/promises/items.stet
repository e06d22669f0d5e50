// The agenda's timed items.
import ../events { Event, Item, ItemNumber, OpenItem, Topic }
import ../floor { Action, Floor }
import ../member { Member }
import ./changes { Act }
import ./queues { waits_on }
import ./topics { open_after, top_of }
import ./turns { is_point_of_order }

// ## Rules

pub spec fn obeys_item_rules(act: Act) -> Bool {
  opens_items_in_order(act) and loses_no_item(act) and tells_of_items(act) and numbers_items(act)
}

// BEGIN opens the item that it names. Otherwise an item only opens as the one before it ends.
spec fn opens_items_in_order(act: Act) -> Bool {
  Act { before, member, action, after, events } = act
  if action is :begin(number) { return begins(number, before, after, events) }
  upcoming = upcoming_after(before, member, action)
  keeps_items(upcoming, item_after(before, action), open_after(before, action), after, events)
}

// An item stays upcoming until it opens, or the room hears that a chair struck it.
pub spec fn loses_no_item(act: Act) -> Bool {
  every item in act.before.upcoming {
    act.after.upcoming.has(item)
      or opens_item(item, act.after, act.events)
      or (act.is_by_chair()
        and act.action == :strike(item.number)
        and act.events.first() == Event.struck(item.number, act.member))
  }
}

// The room first hears of what a chair did to an item.
pub spec fn tells_of_items(act: Act) -> Bool {
  Act { before, member, action, after, events } = act
  match action {
    :list(ms, title) =>
      events.first() == Event.listed(Item { number: after.last_item, title, listed_by: member, ms })
    :strike(number) => events.first() == Event.struck(number, member)
    :extend(_, _) => item_after(before, action) is some(item)
      and events.first() == Event.extended(item, member, top_of(before.stack))
    else => true
  }
}

// Only a listing uses up a number.
pub spec fn numbers_items(act: Act) -> Bool {
  act.after.last_item == act.before.last_item + if act.action is :list(_, _) { 1 } else { 0 }
}

// ## Listing

// The items that an accepted action leaves upcoming, before any other opens.
pub spec fn upcoming_after(floor: Floor, member: Member, action: Action) -> [Item] {
  match action {
    :list(ms, title) =>
      floor.upcoming + [Item { number: floor.last_item + 1, title, listed_by: member, ms }]
    :strike(number) | :begin(number) => {
      index = floor.upcoming.find_where(item => item.number == number)
      if index is some(i) { floor.upcoming.without(i) } else { floor.upcoming }
    }
    else => floor.upcoming
  }
}

// ## Opening and ending

pub spec fn is_begun_item(topic: Topic, after: Floor, events: [Event]) -> Bool {
  after.under_way is some(item)
    and item.topic == topic.id
    and item.title == topic.title
    and events.has(:begun(item))
}

// The item is under way with all of its time, as the one topic above the agenda.
pub spec fn opens_item(item: Item, after: Floor, events: [Event]) -> Bool {
  after.stack is [topic]
    and topic.title == item.title
    and topic.raised_by == item.listed_by
    and after.under_way
      == OpenItem { number: item.number, title: item.title, topic: topic.id, ms_left: item.ms }
    and is_begun_item(topic, after, events)
}

// The item with this number has left the list and opened, and the others are still upcoming.
pub spec fn begins(number: ItemNumber, before: Floor, after: Floor, events: [Event]) -> Bool {
  before.upcoming.find_where(item => item.number == number) is some(i)
    and after.upcoming == before.upcoming.without(i)
    and opens_item(before.upcoming[i], after, events)
}

// Some topic is closed for lack of time.
pub spec fn runs_out(events: [Event]) -> Bool { events.any(event => event is :closed(_, none)) }

// If time runs out, it closes all the topics that were `open`.
pub spec fn closed_for_time(open: [Topic], events: [Event]) -> [Topic] {
  if runs_out(events) { open } else { [] }
}

// The items stay as they are until the one under way has no topic left `open`, and then the first
// that's upcoming opens. Time only runs out on an expired item, when no turn is left to go on.
pub spec fn keeps_items(
  upcoming: [Item],
  under_way: OpenItem?,
  open: [Topic],
  after: Floor,
  events: [Event],
) -> Bool {
  (if runs_out(events) { is_expired(under_way) and starts_afresh(after, events) })
    and if under_way is none or (open.size > 0 and not runs_out(events)) {
      after.upcoming == upcoming and after.under_way == under_way
    } else if upcoming.size == 0 {
      after.upcoming == [] and after.under_way is none
    } else {
      after.upcoming == upcoming[1..] and opens_item(upcoming[0], after, events)
    }
}

// If anyone has the floor, they've just been given it, and not for a point of order.
spec fn starts_afresh(after: Floor, events: [Event]) -> Bool {
  after.paused is none
    and if after.holder is some(turn) {
      turn.kind is not :point_of_order and events.has(:granted(turn))
    }
}

// An item is only under way while a topic is open, and past its time while someone has the floor.
pub spec fn is_on_schedule(floor: Floor) -> Bool {
  (floor.under_way is none or floor.stack.size > 0)
    and (floor.holder is not none or not is_expired(floor.under_way))
}

// This is true of an item that has just opened: it has time, and nobody is waiting on its topic.
pub spec fn is_fresh(floor: Floor) -> Bool {
  floor.stack.size > 0
    and not is_expired(floor.under_way)
    and every request in floor.waiting { not waits_on(request, top_of(floor.stack)) }
}

// ## The clock

pub spec fn is_expired(item: OpenItem?) -> Bool { item is some(it) and it.ms_left == 0 }

// While an item's time is used up, no turn begins but a point of order.
pub spec fn calls_in_time(events: [Event], after: Floor) -> Bool {
  every event in events {
    if event is :granted(turn) and is_expired(after.under_way) { turn.kind is :point_of_order }
  }
}

// The item under way, with any time that an accepted action adds.
pub spec fn item_after(floor: Floor, action: Action) -> OpenItem? {
  if action is :extend(_, ms)
      and floor.under_way is some(item)
      and item.ms_left + ms <= 86_400_000 {
    OpenItem { ..item, ms_left: item.ms_left + ms }
  } else {
    floor.under_way
  }
}

pub spec fn item_after_time(floor: Floor, ms: Size, is_attended: Bool) -> OpenItem? {
  if floor.under_way is some(item) and is_attended and not is_point_of_order(floor.holder) {
    OpenItem { ..item, ms_left: max(item.ms_left - ms, 0) }
  } else {
    floor.under_way
  }
}

// The room hears once that an item has expired, just as it does.
pub spec fn tells_of_expiry(before: OpenItem?, after: OpenItem?, events: [Event]) -> Bool {
  events.filter(event => event is :expired(_))
    == if before is some(item) and item.ms_left > 0 and is_expired(after) {
      [Event.expired(item.number)]
    } else {
      []
    }
}
