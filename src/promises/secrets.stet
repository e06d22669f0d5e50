// What it means for two floors to differ only in a title that's still waiting.
import ../events { Request, Ticket }
import ../floor { Floor }
import ../member { Member }

// Which request's title is the secret.
pub data Proposal { ticket: Ticket, proposer: Member }

spec fn requests_look_alike(a: Request, b: Request, secret: Proposal) -> Bool {
  a == b
    or (a.ticket == b.ticket == secret.ticket
      and a.member == b.member == secret.proposer
      and a.purpose is :new_topic(under, _)
      and b.purpose is :new_topic(also_under, _)
      and under == also_under)
}

pub spec fn queues_look_alike(a: [Request], b: [Request], secret: Proposal) -> Bool {
  a.size == b.size and every i in 0..a.size { requests_look_alike(a[i], b[i], secret) }
}

// The two are the same, except perhaps for that title.
pub spec fn floors_look_alike(a: Floor, b: Floor, secret: Proposal) -> Bool {
  queues_look_alike(a.waiting, b.waiting, secret)
    and (a.setup, a.holder, a.paused, a.stack) == (b.setup, b.holder, b.paused, b.stack)
    and (a.barred, a.limit) == (b.barred, b.limit)
    and (a.upcoming, a.under_way, a.last_item) == (b.upcoming, b.under_way, b.last_item)
    and (a.topics_opened(), a.last_ticket) == (b.topics_opened(), b.last_ticket)
    and identical(a.ms_by_organization, b.ms_by_organization)
}
