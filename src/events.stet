// What members ask for, and what can happen in a meeting.
import ./member { Member }
import ./words { Words }

// Why a member wants the floor. A lower rank goes first.
pub table Kind   | rank: Int {
  point_of_order | 0
  question       | 1
  reply          | 2
}

// Requests are numbered from 1, in the order that they arrive.
pub type Ticket = Int

pub data Request { ticket: Ticket, member: Member, kind: Kind }

// The time that a turn has to run, which is at most a day.
pub type TurnMs = Int where 1 <= it <= 86_400_000

pub data Turn { member: Member, kind: Kind, ms_left: TurnMs }

// Why a turn ended.
pub type Ending =
  | done  // The speaker finished.
  | time  // Their time ran out.
  | left  // They hung up.

pub type Event =
  | joined(Member)
  | left(Member)
  | granted(Turn)
  | said(Turn, Words)
  | paused(Turn)
  | resumed(Turn)
  | ended(Turn, Ending)
