// Bars on points of order.
import ../events { Event, Request }
import ../floor { Action, Floor }
import ../member { Member }
import ./topics { top_of }

pub spec fn is_objection_by(request: Request, member: Member) -> Bool {
  request.member == member and request.purpose is :point_of_order
}

// An accepted action sets or lifts just the bar that it names, and that's its first event.
pub spec fn keeps_bars(
  before: Floor,
  member: Member,
  action: Action,
  after: Floor,
  events: [Event],
) -> Bool {
  topic = top_of(before.stack)
  match action {
    :bar(target) => after.barred == before.barred + [target]
      and events.first() == Event.barred(target, member, topic)
    :unbar(target) => after.barred == before.barred.filter(other => other != target)
      and events.first() == Event.unbarred(target, member, topic)
    else => after.barred == before.barred
  }
}
