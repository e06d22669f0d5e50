// The agenda's timed items. The claims here only serve the proofs of those in floor.stet.
part of floor

import ../events { Event, Item, ItemMs, ItemMsLeft, ItemNumber, Kind, OpenItem }
import ../member { Member }
import ../promises/changes { only_moves_on }
import ../promises/items { is_on_schedule }
import ../refusal { Refusal }
import ../words { Title }

const max_upcoming = 50

fn Floor.list(edit self, ms: ItemMs, title: Title, chair: Member) -> Item {
  if @upcoming.size >= max_upcoming { fail Refusal.too_many_items }

  @last_item += 1
  item = Item { number: @last_item, title, listed_by: chair, ms }
  @upcoming.push(item)
  item
}

fn Floor.remove_upcoming(edit self, number: ItemNumber) -> Item {
  index = @upcoming.find_where(item => item.number == number) else fail Refusal.no_such_item
  @upcoming.remove(index)
}

// ## Opening and ending

fn Floor.begin(edit self, number: ItemNumber, chair: Member) -> List<Event> {
  claim if succeeds { has_just_begun(old self, chair, number, self, result) }

  item = @remove_upcoming(number)
  var events = @clear_stack(chair)
  @open_item(item, edit events)
  events
}

// Ends the item that's under way if it's over, and then opens the next.
fn Floor.follow_agenda(edit self) -> List<Event> {
  claim only_moves_on(old self, old @waiting, old @under_way, self, result)
  claim takes_nothing_away(old self, self, result), @holder == old @holder, @paused == old @paused
  claim if is_on_schedule(old self) { identical(self, old self) and result == [] }
  claim every event in result {
    event is :closed(_, _) | :dropped(_, _, _) | :opened(_) | :begun(_)
  }

  var events = if @is_out_of_time() { @clear_stack(none) } else { [] }
  if @under_way is not none and @stack.is_empty() {
    @under_way = none
    if not @upcoming.is_empty() { @open_item(@upcoming.remove(0), edit events) }
  }

  events
}

// Until this is true of an expired item, someone has the floor or is about to, so only a point of
// order can be called.
fn Floor.is_out_of_time(self) -> Bool {
  @under_way?.ms_left == 0
    and @holder is none
    and @paused is none
    and not @waiting.any(request => request.purpose is :point_of_order)
}

fn Floor.clear_stack(edit self, chair: Member?) -> List<Event> {
  claim @stack == [], has_cleared(old self, old @stack, chair, self, result)
  claim keeps_track(old self, self, result)

  var events = List<Event>()
  topics = copy @stack
  for at, topic in reverse topics {
    invariant every open in @stack { topics[..at].has(open) }
    invariant has_cleared(old self, topics[at..], chair, self, events)
    invariant keeps_track(old self, self, events)

    @close(topic.id, chair, edit events)
  }

  events
}

fn Floor.open_item(edit self, item: Item, edit events: List<Event>) {
  @open(item.title, item.listed_by, edit events)
  begun = OpenItem { number: item.number, title: item.title, topic: @last_topic, ms_left: item.ms }
  @under_way = begun
  events.push(:begun(begun))
}

// ## The clock

// Returns none unless an item's clock is running. `is_attended` says whether anyone is present.
pub fn Floor.ms_to_expiry(self, is_attended: Bool) -> ItemMsLeft? {
  item = try @under_way
  is_running = is_attended and item.ms_left > 0 and @holder?.kind != Kind.point_of_order
  if is_running { item.ms_left } else { none }
}

fn Floor.charge_item(edit self, ms: Size, is_attended: Bool) -> List<Event> {
  if @ms_to_expiry(is_attended) is not none and edit @under_way is some(item) {
    item.ms_left -= min(ms, item.ms_left)
    if item.ms_left == 0 { return [:expired(item.number)] }
  }

  []
}

fn Floor.extend(edit self, number: ItemNumber, ms: ItemMs) -> OpenItem {
  edit item = @under_way else fail Refusal.no_such_item
  if item.number != number { fail Refusal.no_such_item }
  item.ms_left = ItemMsLeft.of(item.ms_left + ms) else fail Refusal.too_long
  item
}
