// Proves that a waiting topic's title makes no difference to STATUS or the minutes' heading and
// footer, by comparing two meetings that differ only in that title. The rest of the minutes is made
// from the record alone, and floor/privacy.stet covers what goes into that.
import ./commands
import ./minutes
import ./promises/secrets { floors_look_alike, Proposal }
import ./state { State }

pub spec fn states_look_alike(a: State, b: State, secret: Proposal) -> Bool {
  floors_look_alike(a.floor(), b.floor(), secret)
    and a.clock_ms == b.clock_ms
    and identical(a.record, b.record)
    and identical(a.attendees, b.attendees)
}

pub proof fn status_hides_title(a: State, b: State, secret: Proposal, now_ms: Int) {
  require states_look_alike(a, b, secret)

  claim commands.status(a, now_ms) == commands.status(b, now_ms)
}

pub proof fn heading_hides_title(a: State, b: State, secret: Proposal, now_ms: Int) {
  require states_look_alike(a, b, secret)

  claim minutes.heading(a, now_ms) == minutes.heading(b, now_ms)
}

pub proof fn footer_hides_title(a: State, b: State, secret: Proposal) {
  require states_look_alike(a, b, secret)

  claim minutes.footer(a) == minutes.footer(b)
}
