// Bars on points of order.
import ../events { Event, Request }
import ../member { Member }
import ./changes { Act }
import ./topics { top_of }

// ## Rules

// Only BAR and UNBAR change who is barred. Each changes just the member that it names, and the room
// hears of that first.
pub spec fn obeys_bar_rules(act: Act) -> Bool {
  Act { before, member, action, after, events } = act
  topic = top_of(before.stack)
  match action {
    :bar(target) => after.barred == before.barred + [target]
      and events.first() == Event.barred(target, member, topic)
    :unbar(target) => after.barred == before.barred.filter(other => other != target)
      and events.first() == Event.unbarred(target, member, topic)
    else => after.barred == before.barred
  }
}

// ## Terms

pub spec fn is_objection_by(request: Request, member: Member) -> Bool {
  request.member == member and request.purpose is :point_of_order
}
