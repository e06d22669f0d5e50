// Whose words reach the room.
import ../events { Event }
import ../floor { Floor }
import ../member { Member }
import ./changes { Act }
import ./items { is_begun_item }

// ## Rules

// An accepted SAY is relayed as its sender's, and no other words are.
pub spec fn obeys_speech_rules(act: Act) -> Bool {
  :say(words) = act.action else return is_wordless(act.events, act.after)
  act.events.size >= 1
    and act.events[0] is :said(turn, relayed)
    and turn.member == act.member
    and relayed == words
    and is_wordless(act.events[1..], act.after)
}

// ## Terms

pub spec fn holds(floor: Floor, member: Member) -> Bool {
  floor.holder is some(turn) and turn.member == member
}

// No words are relayed, apart from the title of an item, or of a topic whose proposer now has the
// floor.
pub spec fn is_wordless(events: [Event], after: Floor) -> Bool {
  every event in events {
    event is not :said(_, _)
      and if event is :opened(topic) {
        holds(after, topic.raised_by) or is_begun_item(topic, after, events)
      }
  }
}
