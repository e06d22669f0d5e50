import ./cast { al, ann, bo, cy }

// Asks to speak to the current topic.
fn Floor.request(edit self, member: Member, kind: Kind) {
  _ = @act(member, :ask(match kind {
    :point_of_order => :point_of_order
    :question => :question(@current_topic())
    :reply => :reply(@current_topic())
    :new_topic => :new_topic(@current_topic(), "a title")
  }))
}

// Has each speaker finish at once, and returns their names in the order that they spoke.
fn Floor.hear_everyone(edit self) -> Text {
  var names = List<Text>()
  while @holder is some(turn) {
    names.push(turn.member.name)
    _ = @act(turn.member, :finish)
  }

  names.join(" ")
}

test "questions go before replies, and each kind in the order that it was asked" {
  var floor = Floor.new()
  floor.request(ann, :reply)
  floor.request(bo, :reply)
  floor.request(cy, :question)
  floor.request(al, :question)
  expect floor.hear_everyone() == "ann cy al bo"
}

test "only the holder can speak or finish" {
  var floor = Floor.new()
  action = each(Action.say("hello"), :finish)
  expect floor.act(ann, action) fails :not_your_floor

  floor.request(ann, :reply)
  floor.request(al, :reply)
  expect floor.act(each(al, bo), action) fails :not_your_floor
  expect floor.act(ann, :say("hello")) is [:said(turn, "hello")] and turn.member == ann
}

test "a member can't wait twice with one request, or withdraw another's" {
  var floor = Floor.new()
  for member in [ann, bo, cy] { floor.request(member, :reply) }
  expect floor.act(bo, :ask(:reply(agenda))) fails :already_waiting
  expect floor.act(cy, :withdraw(2)) fails :no_such_request
  expect floor.act(bo, :withdraw(2)) == []
  expect floor.hear_everyone() == "ann cy"
}

test "a member who hangs up loses their turn and their place" {
  var floor = Floor.new()
  for member in [ann, bo, cy] { floor.request(member, :reply) }
  floor.request(ann, :new_topic)
  expect floor.leave(bo) == []
  expect floor.leave(ann) is [:ended(_, :left), :granted(_)]
  expect floor.hear_everyone() == "cy"
}

// What a member may send to stay on the current topic.
type Ploy = question | reply | object | finish

test "one member can't keep another waiting by asking again and again" (
  first: Kind,
  waiting: Kind,
  ploys: List<Ploy>,
) {
  var floor = Floor.new(), turns_ended = 0
  floor.request(bo, first)
  floor.request(cy, waiting)
  for ploy in ploys {
    if floor.holder?.member == cy { return }
    match ploy {
      :question => floor.request(bo, :question) catch _ {}
      :reply => floor.request(bo, :reply) catch _ {}
      :object => floor.request(bo, :point_of_order) catch _ {}
      :finish => {
        _ = floor.act(bo, :finish)
        turns_ended += 1
      }
    }

    // During a point of order, he may still ask for one question and one reply.
    expect floor.holder?.member == cy or turns_ended <= if first is :point_of_order { 2 } else { 0 }
  }
}

// ## Time

test "a turn lasts exactly its length, and a late clock takes nothing from the next" {
  var floor = Floor.new()
  floor.request(ann, :question)
  floor.request(bo, :reply)
  expect floor.pass_time(59_999, is_attended: true) == []
  expect floor.pass_time(each(1, 5_000), is_attended: true) is [:ended(_, :time), :granted(_)]
  expect floor.holder?.ms_left == 120_000
  expect floor.ms_spoken("acme") == 60_000 and floor.ms_spoken("bolt") == 0
}

test "an organization that has spoken less goes first, counting the turn that just ended" {
  var floor = Floor.new()
  for member in [ann, al, bo, cy] { floor.request(member, :reply) }
  _ = floor.pass_time(1, is_attended: true)
  expect floor.hear_everyone() == "ann bo cy al"
}

test "having spoken less doesn't put a reply before a question" {
  var floor = Floor.new()
  floor.request(ann, :reply)
  _ = floor.pass_time(100_000, is_attended: true)
  floor.request(bo, :reply)
  floor.request(al, :question)
  expect floor.hear_everyone() == "ann al bo"
}

// ## Points of order

test "a point of order interrupts, and the speaker resumes with the time they had left" {
  var floor = Floor.new()
  floor.request(ann, :reply)
  floor.request(cy, :question)
  _ = floor.pass_time(119_999, is_attended: true)
  expect floor.act(bo, :ask(:point_of_order)) is [:paused(_), :granted(_)]
  expect floor.act(ann, :say("as I was saying")) fails :not_your_floor

  expect floor.pass_time(45_000, is_attended: true) is [:ended(_, :time), :resumed(turn)]
    and turn.ms_left == 1
  expect floor.ms_spoken("acme") == 119_999
  expect floor.hear_everyone() == "ann cy"
}

test "points of order wait for each other, and all go before the interrupted speaker" {
  var floor = Floor.new()
  floor.request(ann, :reply)
  _ = floor.pass_time(1, is_attended: true)
  for member in [bo, al, cy] { floor.request(member, :point_of_order) }
  expect floor.hear_everyone() == "bo cy al ann"
}

test "a speaker can't gain time by interrupting themselves" {
  var floor = Floor.new()
  floor.request(ann, each(Kind.all))
  expect floor.act(ann, :ask(:point_of_order)) fails :already_speaking
}

test "an interrupted speaker who hangs up isn't resumed" {
  var floor = Floor.new()
  floor.request(ann, :reply)
  floor.request(bo, :point_of_order)
  expect floor.leave(ann) is [:ended(turn, :left)] and turn.member == ann
  expect floor.hear_everyone() == "bo"
}

// ## Topics

test "a new topic waits for the questions and replies, even those that come later" {
  var floor = Floor.new()
  floor.request(ann, :new_topic)
  floor.request(bo, :new_topic)
  floor.request(cy, :reply)
  floor.request(al, :question)
  expect floor.hear_everyone() == "ann al cy bo"
  expect floor.stack.map(topic => (topic.id, topic.parent)) == [(1, agenda), (2, 1)]
}

test "a topic's queue is held while another is open above it" {
  var floor = Floor.new()
  floor.request(ann, :new_topic)
  _ = floor.act(bo, :ask(:question(agenda)))
  floor.request(cy, :reply)
  expect floor.hear_everyone() == "ann cy"
  expect floor.waiting.map(request => request.member) == [bo]
}

test "a member's requests are limited, but they can always raise a point of order" {
  var floor = Floor.new()
  floor.request(ann, :reply)
  for i in 0..20 { _ = floor.act(bo, :ask(:new_topic(agenda, "item {i}"))) }
  expect floor.act(bo, :ask(:reply(agenda))) fails :too_many_requests
  floor.request(bo, :point_of_order)
  expect floor.holder?.member == bo
}

test "topics nest 32 deep, and the deepest can still be discussed" {
  var floor = Floor.new()
  for _ in 0..32 {
    floor.request(ann, :new_topic)
    expect floor.hear_everyone() == "ann"
  }

  expect floor.request(bo, :new_topic) fails :too_deep
  floor.request(bo, :reply)
  expect floor.hear_everyone() == "bo"
}

// ## The chair

// Topic 2 is open above topic 1, and Cy is speaking to it.
fn in_side_argument() -> Floor {
  var floor = Floor { setup: Setup { chairs: [ann] } }
  floor.request(bo, :new_topic)
  floor.request(cy, :new_topic)
  _ = floor.act(bo, :finish)
  floor
}

test "closing a buried topic leaves the topic above it, and its speaker, alone" {
  var floor = in_side_argument()
  _ = floor.act(al, :ask(:reply(1)))
  _ = floor.act(bo, :ask(:reply(2)))
  _ = floor.act(bo, :ask(:new_topic(1, "later")))
  expect floor.act(ann, :close(1)) == [:closed(1, ann), :dropped(al, 3, 1), :dropped(bo, 5, 1)]
  expect floor.hear_everyone() == "cy bo"

  _ = floor.act(ann, :close(2))
  expect floor.current_topic() == agenda
}

test "closing a topic ends its interrupted turn, but not a point of order" {
  var floor = in_side_argument()
  for member in [bo, al] { floor.request(member, :point_of_order) }
  expect floor.act(ann, :close(2)) is [:ended(turn, :closed), :closed(2, _)] and turn.member == cy
  expect floor.hear_everyone() == "bo al"
}

test "only a chair can close or cut, and only an open topic or the current speaker" {
  var floor = in_side_argument()
  expect floor.act(each(cy, bo), each(Action.close(2), :cut(cy))) fails :not_chair
  expect floor.act(ann, :close(agenda)) fails :agenda_stays_open
  expect floor.act(ann, :close(3)) fails :no_such_topic
  expect floor.act(ann, :cut(bo)) fails :not_speaking
}

// ## Items

// An item of this length has just begun, with another to come. Cy has a minute, and Bo is next.
fn in_item(ms: ItemMs) -> Floor {
  var floor = Floor { setup: Setup { chairs: [ann] } }
  for action in [Action.list(ms, "Dates"), :list(5_000, "Budget"), :begin(1)] {
    _ = floor.act(ann, action)
  }

  floor.request(cy, :question)
  floor.request(bo, :reply)
  floor
}

test "an item expires before a turn that runs out with it, and the next gets all of its time" {
  var floor = in_item(each(59_999, 60_000))
  expect floor.pass_time(each(60_000, 900_000), is_attended: true)
    is [:expired(1), :ended(_, :time), :closed(1, none), :dropped(_, 2, 1), :opened(_), :begun(_)]
  expect floor.under_way?.ms_left == 5_000
}

test "an item's last millisecond is enough for a whole turn" {
  var floor = in_item(60_001)
  expect floor.pass_time(60_000, is_attended: true) is [:ended(_, :time), :granted(_)]
  expect floor.pass_time(119_999, is_attended: true) == [:expired(1)]
  expect floor.holder?.member == bo
}

test "a late clock calls nobody to an item that has run out meanwhile" {
  var floor = in_item(60_001)
  expect floor.pass_time(60_001, is_attended: true)
    is [:ended(_, :time), :expired(1), :closed(1, none), :dropped(_, 2, 1), :opened(_), :begun(_)]
}

test "an expired item waits for every point of order, and for the turn that they interrupted" {
  var floor = in_item(1_000)
  _ = floor.pass_time(1_000, is_attended: true)
  for member in [ann, al] { floor.request(member, :point_of_order) }
  expect floor.hear_everyone() == "ann al cy"
  expect floor.under_way?.number == 2
}

test "an item can be extended to a day, and no further" {
  var floor = in_item(1_000)
  expect floor.act(ann, :extend(1, 86_399_001)) fails :too_long
  expect floor.act(ann, :extend(1, 86_399_000)) is [:extended(item, _, 1)]
    and item.ms_left == 86_400_000
}

// ## The limit on turns

test "a turn is cut down only if it has more than the limit left" {
  var floor = in_side_argument()
  _ = floor.pass_time(119_999, is_attended: true)
  expect floor.act(ann, :limit(60_001)) == [:limited(60_001, ann, 2)]
  expect floor.act(ann, :limit(60_000)) is [:limited(_, _, _), :shortened(turn)]
    and turn.ms_left == 60_000
  expect floor.act(ann, :limit(60_000)) == [:limited(60_000, ann, 2)]
  expect floor.pass_time(59_999, is_attended: true) == []
  expect floor.pass_time(1, is_attended: true) is [:ended(_, :time)]
  expect floor.ms_spoken("core") == 179_999
}

test "a limit cuts down the last turn of an expired item, which then ends" {
  var floor = in_item(1_000)
  _ = floor.pass_time(1_000, is_attended: true)
  expect floor.act(ann, :limit(2_000)) is [:limited(_, _, 1), :shortened(_)]
  expect floor.pass_time(2_000, is_attended: true)
    is [:ended(_, :time), :closed(1, none), :dropped(_, 2, 1), :opened(_), :begun(_)]
}
