// What members ask for, and what can happen in a meeting.
import ./member { Member }
import ./words { Title, Words }

// Topics are numbered from 1, in the order that they open.
pub type TopicId = Int

// The agenda is always open, below every other topic.
pub const agenda: TopicId = 0

// `parent` is the topic that was under discussion when this one opened. The agenda's depth is 0.
pub data Topic { id: TopicId, title: Title, raised_by: Member, parent: TopicId, depth: Int }

// A lower rank goes first.
pub table Kind   | rank: Int {
  point_of_order | 0
  question       | 1
  reply          | 2
  new_topic      | 3
}

// Why a member wants the floor.
pub type Purpose =
  | point_of_order
  | question(on: TopicId)
  | reply(to: TopicId)
  | new_topic(under: TopicId, title: Title)

pub fn Purpose.kind(self) -> Kind {
  match self {
    :point_of_order => :point_of_order
    :question(_) => :question
    :reply(_) => :reply
    :new_topic(_, _) => :new_topic
  }
}

// The topic in whose queue this waits. A point of order is about procedure, so it's in none.
pub fn Purpose.topic(self) -> TopicId? {
  match self {
    :point_of_order => none
    :question(id) | :reply(id) | :new_topic(id, _) => id
  }
}

// Requests are numbered from 1, in the order that they arrive.
pub type Ticket = Int

pub data Request { ticket: Ticket, member: Member, purpose: Purpose }

// The time that a turn has to run, which is at most a day.
pub type TurnMs = Int where 1 <= it <= 86_400_000

// `topic` is the one that was under discussion when the turn began.
pub data Turn { member: Member, kind: Kind, topic: TopicId, ms_left: TurnMs }

// A chair's limit on the length of turns, which is from a second to a day.
pub type LimitMs = Int where 1_000 <= it <= 86_400_000

// Why a turn ended.
pub type Ending =
  | done    // The speaker finished.
  | time    // Their time ran out.
  | left    // They hung up.
  | cut     // A chair ended it.
  | closed  // A chair closed its topic.

// The agenda's items are numbered from 1, in the order that they're listed.
pub type ItemNumber = Int

// The time that a chair gives an item, which is from a second to a day.
pub type ItemMs = Int where 1_000 <= it <= 86_400_000

pub data Item { number: ItemNumber, title: Title, listed_by: Member, ms: ItemMs }

// The item that's under way. `topic` is the one that it opened as, which may have closed since.
pub data OpenItem { number: ItemNumber, title: Title, topic: TopicId, ms_left: ItemMsLeft }

pub type ItemMsLeft = Int where 0 <= it <= 86_400_000

pub type Event =
  | joined(Member)
  | left(Member)
  | opened(Topic)
  | closed(topic: TopicId, chair: Member?)  // With no chair, it was for lack of time.
  | dropped(member: Member, ticket: Ticket, topic: TopicId)  // The topic closed before their turn.
  | granted(Turn)
  | said(Turn, Words)
  | paused(Turn)
  | resumed(Turn)
  | ended(Turn, Ending)
  | barred(member: Member, chair: Member, topic: TopicId)  // `topic` was the current one.
  | unbarred(member: Member, chair: Member, topic: TopicId)
  | listed(Item)
  | struck(item: ItemNumber, chair: Member)
  | begun(OpenItem)
  | expired(item: ItemNumber)
  | extended(item: OpenItem, chair: Member, topic: TopicId)  // `topic` was the current one.
  | limited(ms: LimitMs, chair: Member, topic: TopicId)      // So it was for these two.
  | unlimited(chair: Member, topic: TopicId)
  | shortened(Turn)

// The topic under which this is minuted.
pub fn Event.topic(self) -> TopicId? {
  match self {
    :joined(_) | :left(_) | :listed(_) | :struck(_, _) | :expired(_) | :shortened(_) => none
    :opened(topic) => topic.parent
    :begun(item) => item.topic
    :extended(_, _, id) | :limited(_, _, id) | :unlimited(_, id) => id
    :closed(id, _) | :dropped(_, _, id) | :barred(_, _, id) | :unbarred(_, _, id) => id
    :granted(turn) | :said(turn, _) | :paused(turn) | :resumed(turn) | :ended(turn, _) => turn.topic
  }
}
