// Whose words reach the room.
import ../events { Event }
import ../floor { Floor }
import ../member { Member }
import ./items { is_begun_item }

pub spec fn holds(floor: Floor, member: Member) -> Bool {
  floor.holder is some(turn) and turn.member == member
}

// No words are relayed, apart from the title of an item, or of a topic whose proposer now has the
// floor.
pub spec fn is_wordless(events: [Event], after: Floor) -> Bool {
  every event in events {
    event is not :said(_, _)
      and if event is :opened(topic) {
        holds(after, topic.raised_by) or is_begun_item(topic, after, events)
      }
  }
}
