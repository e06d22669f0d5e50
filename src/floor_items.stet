// The agenda's timed items.
part of floor

const max_upcoming = 50

fn Floor.list(edit self, ms: ItemMs, title: Title, chair: Member) -> Item {
  if @upcoming.size >= max_upcoming { fail Refusal.too_many_items }

  @last_item += 1
  item = Item { number: @last_item, title, listed_by: chair, ms }
  @upcoming.push(item)
  item
}

fn Floor.remove_upcoming(edit self, number: ItemNumber) -> Item {
  index = @upcoming.find_where(item => item.number == number) else fail Refusal.no_such_item
  @upcoming.remove(index)
}
