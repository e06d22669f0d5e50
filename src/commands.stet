// Carries out a member's commands. Nothing here waits.
import ./floor { Action }
import ./state { Session, State }

// Returns the reply.
pub fn act(edit state: State, session: Session, action: Action, at: Moment) -> Text {
  state.act(session, action, at) catch reason { return "ERR {reason.name}" }
  if action is :ask(_) { "OK {state.floor.last_ticket}" } else { "OK" }
}
