// The agenda's timed items.
part of floor

const max_upcoming = 50

fn Floor.list(edit self, ms: ItemMs, title: Title, chair: Member) -> Item {
  if @upcoming.size >= max_upcoming { fail Refusal.too_many_items }

  @last_item += 1
  item = Item { number: @last_item, title, listed_by: chair, ms }
  @upcoming.push(item)
  item
}

fn Floor.remove_upcoming(edit self, number: ItemNumber) -> Item {
  index = @upcoming.find_where(item => item.number == number) else fail Refusal.no_such_item
  @upcoming.remove(index)
}

// ## Opening and ending

fn Floor.begin(edit self, number: ItemNumber, chair: Member, edit events: List<Event>) {
  item = @remove_upcoming(number)
  @clear_stack(chair, edit events)
  @open_item(item, edit events)
}

// Ends the item that's under way if it's over, and then opens the next.
fn Floor.follow_agenda(edit self) -> List<Event> {
  var events = List<Event>()
  if @under_way is not none and @stack.is_empty() {
    @under_way = none
    if not @upcoming.is_empty() { @open_item(@upcoming.remove(0), edit events) }
  }

  events
}

fn Floor.clear_stack(edit self, chair: Member, edit events: List<Event>) {
  for topic in @stack.reversed() { @close(topic.id, chair, edit events) }
}

fn Floor.open_item(edit self, item: Item, edit events: List<Event>) {
  @open(item.title, item.listed_by, edit events)
  begun = OpenItem { number: item.number, title: item.title, topic: @last_topic, ms_left: item.ms }
  @under_way = begun
  events.push(:begun(begun))
}
