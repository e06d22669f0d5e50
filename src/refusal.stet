// Why a command was refused. The member gets "ERR" and the case's name.
pub type Refusal =
  | unknown_command    // There's no such command.
  | bad_argument       // An argument is missing, malformed or one too many.
  | bad_text           // The text is blank, too long or not UTF-8, or has a control character.
  | replaced           // The member has signed in on another connection.
  | not_your_floor     // Someone else has the floor, or nobody has.
  | barred             // A chair has taken away the member's points of order.
  | already_speaking   // The member's own turn is in the way of that request.
  | already_waiting    // The member is already waiting with the same request.
  | too_many_requests  // The member is waiting with as many requests as one may.
  | no_such_topic      // No open topic has that number.
  | too_deep           // The new topic would be nested too deeply.
  | no_such_request    // The member isn't waiting with that ticket.
  | not_chair          // Only a chair may do that.
  | not_speaking       // The member to be cut off doesn't have the floor.
  | agenda_stays_open  // The agenda can't be closed.
  | no_such_member     // The member to be barred isn't in MEMBERS.
  | is_chair           // A chair can't be barred.
  | already_barred     // The member to be barred already is.
  | not_barred         // There's no bar to lift from that member.
  | no_such_item       // That item isn't upcoming, or for EXTEND isn't under way.
  | too_many_items     // As many items are upcoming as may be.
  | too_long           // The item would have more than a day left.
  | no_limit           // There's no limit on turns to lift.
