// What members ask for, and what can happen in a meeting.
import ./member { Member }
import ./words { Words }

// Why a member wants the floor. A lower rank goes first.
pub table Kind | rank: Int {
  question     | 1
  reply        | 2
}

// Requests are numbered from 1, in the order that they arrive.
pub type Ticket = Int

pub data Request { ticket: Ticket, member: Member, kind: Kind }

pub data Turn { member: Member, kind: Kind }

// Why a turn ended.
pub type Ending =
  | done  // The speaker finished.
  | left  // The speaker hung up.

pub type Event =
  | joined(Member)
  | left(Member)
  | granted(Turn)
  | said(Turn, Words)
  | ended(Turn, Ending)
