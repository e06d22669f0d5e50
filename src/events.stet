// What can happen in a meeting.
import ./member { Member }

pub type Event = joined(Member) | left(Member)
