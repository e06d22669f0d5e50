// Why a command was refused. The member gets "ERR" and the case's name.
pub type Refusal =
  | not_your_floor   // Someone else has the floor, or nobody has.
  | already_waiting  // The member is already waiting with the same request.
  | no_such_request  // The member isn't waiting with that ticket.
