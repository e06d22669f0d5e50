// Which commands are accepted.
import ../events { Purpose }
import ../floor { Action, Floor }
import ../member { Member }
import ./speech { holds }
import ./turns { has_turn_on }

pub spec fn is_allowed(floor: Floor, member: Member, action: Action) -> Bool {
  is_chair = floor.setup.chairs.has(member)
  match action {
    :ask(purpose) => may_ask(floor, member, purpose)
    :withdraw(ticket) => floor.waiting.any(it => it.ticket == ticket and it.member == member)
    :say(_) | :finish => holds(floor, member)
    :cut(speaker) => is_chair and holds(floor, speaker)
    :close(id) => is_chair and id != 0 and floor.stack.any(topic => topic.id == id)
    :bar(target) => is_chair
      and floor.setup.members.has(target)
      and not floor.setup.chairs.has(target)
      and not floor.barred.has(target)
    :unbar(target) => is_chair and floor.barred.has(target)
    :limit(_) => is_chair
    :lift_limit => is_chair and floor.limit is not none
    :list(_, _) => is_chair and floor.upcoming.size < 50
    :extend(number, ms) => is_chair
      and floor.under_way is some(item)
      and item.number == number
      and item.ms_left + ms <= 24 * 60 * 60 * 1_000
    :strike(number) | :begin(number) =>
      is_chair and floor.upcoming.any(item => item.number == number)
  }
}

// Only the member's own requests count, so nobody can be crowded out of a queue.
spec fn may_ask(floor: Floor, member: Member, purpose: Purpose) -> Bool {
  is_repeat = floor.waiting.any(it => it.member == member and it.purpose == purpose)
  has_quota = floor.waiting.count(it => it.member == member) < 20
  not is_repeat and match purpose {
    :point_of_order => not holds(floor, member) and not floor.barred.has(member)
    :question(id) | :reply(id) => has_quota
      and (id == 0 or floor.stack.any(it => it.id == id))
      and not has_turn_on(floor, member, id)
    :new_topic(id, _) => has_quota
      and (id == 0
        or floor.stack.first_where(it => it.id == id) is some(parent) and parent.depth < 32)
  }
}
