// A plain model of the spec and of README.md's protocol. It shares the program's types for actions,
// and calls none of its code. model_floor.tests compares the floor with it, and
// model_server.tests the whole server.
import ./events { Kind, Purpose }
import ./floor { Action }
import ./member { Member }

// There are few members and topics, and turns are short, so that steps often meet and often tie.
pub table Who | organization: Str {
  al          | "acme"
  ann         | "acme"
  bo          | "bolt"
  cy          | "core"
}

pub const chair = Who.ann

pub fn Who.member(self) -> Member { Member { name: @name, organization: @organization } }

pub fn Who.label(self) -> Text { "{@name}@{@organization}" }

pub type Small = Int where 0 <= it <= 3

// Most commands are worked out from where the meeting has got to, so that they're often accepted.
// `below` counts down the stack from the current topic.
pub type Step =
  | ask(Who, Kind, below: Small)
  | ask_now(Who, Kind)
  | ask_by_number(Who, Kind, topic: Small)
  | propose(Who, title: Small)
  | withdraw(Who, age: Small)
  | say(Who)
  | speak
  | finish
  | cut
  | close(below: Small)
  | discipline(Discipline)
  | plan(Planning)
  | ration(Rationing)
  | meddle(Who, Meddling)
  | wait(ticks: Small)
  | mishap(Mishap)

// These share one step, since a meeting that had them often would never get far.
pub type Mishap = hang_up(Who) | dial_in(Who) | drop_speaker | restart(Stop)
pub type Stop = shutdown | power_loss | held_up(Afterthought)

// Everyone is partway through this line as the server is told to stop, and then may finish it.
pub type Afterthought = done | order | status | hang_up | silence

// What a chair does about points of order.
pub type Discipline = bar(Who) | bar_speaker | bar_objector | bar_stranger | unbar(Who) | pardon

// What a chair does about the items. `place` counts along those that are upcoming.
pub type Planning =
  | list(ticks: Small)
  | strike(place: Small)
  | begin(place: Small)
  | extend(ticks: Small)

// What a chair does about the length of turns.
pub type Rationing = limit(ticks: Small) | lift

// What only the speaker or the chair may do.
pub type Meddling =
  | finish
  | cut(Who)
  | close(topic: Small)
  | bar(Who)
  | unbar(Who)
  | plan(Planning)
  | ration(Rationing)

// Few meetings would get far into an agenda by chance. This puts steps under one, with the chair
// listing two items and beginning one every ten steps.
pub fn with_agenda(steps: [Step]) -> List<Step> {
  var planned = List<Step>()
  for i, step in steps {
    if i % 10 == 0 {
      planned += [:plan(:list(3)), :plan(:list(i / 10 % 4)), :plan(:begin(0))]
    }

    planned.push(step)
  }

  planned
}

pub data Waiter { ticket: Int, who: Who, kind: Kind, title: Text }
pub data Discussion { id: Int, title: Text, depth: Int = 0, queue: List<Waiter> = [] }
pub data Speaker { who: Who, kind: Kind, topic: Int, ms_left: Int, is_paused: Bool = false }
pub data Business { number: Int, title: Text, ms: Int, topic: Int = 0 }

// A line that the room is sent, or only one member.
pub data News { line: Text, only_for: Who? = none }

// A line of the minutes, under a topic. If it `opens` another, that one's minutes come next.
pub data Note { topic: Int, line: Text, opens: Int? = none }

pub data Model {
  tick_ms: Int,  // A point of order lasts two ticks, and each kind after it lasts one more.
  now_ms: Int = 0,
  last_news_ms: Int = 0,
  discussions: List<Discussion> = [Discussion { id: 0, title: "Agenda" }],
  objections: List<Waiter> = [],
  speakers: List<Speaker> = [],  // The last has the floor, and any before it was interrupted.
  spoken: Map<Text, Int> = Map(),
  saved: Map<Text, Int> = Map(),  // The same times, as of the last thing that was saved.
  saved_item: Business? = none,   // The item under way, as of then too.
  attendees: Set<Who> = Set(),
  barred: Set<Who> = Set(),
  notices: Map<Who, List<Text>> = Map(),  // Each present member's DROPPED lines.
  upcoming: List<Business> = [],
  in_hand: Business? = none,  // The item under way, with the time that it has left.
  limit_ms: Int? = none,
  items: Int = 0,
  tickets: Int = 0,
  topics: Int = 0,
  speeches: Int = 0,
  news: List<News> = [],
  notes: List<Note> = [],
}

table ticks_for(kind: Kind) -> Int {
  :point_of_order => 2
  :question       => 3
  :reply          => 4
  :new_topic      => 5
}

// ## What a step stands for

pub type Deed = send(Who, Action) | wait(ms: Size) | dial_in(Who) | hang_up(Who) | restart(Stop)

pub fn Model.choose(self, step: Step) -> Deed {
  speaker = @speakers.last()?.who else Who.cy
  match step {
    :ask(who, kind, below) => :send(who, :ask(purpose_of(kind, @topic_below(below))))
    :ask_now(who, kind) => :send(who, :ask(purpose_of(kind, @topic_below(0))))
    :ask_by_number(who, kind, topic) => :send(who, :ask(purpose_of(kind, topic)))
    :propose(who, title) => :send(who, :ask(:new_topic(@topic_below(0), "title {title}")))
    :withdraw(who, age) => :send(who, :withdraw(max(@tickets - age, 0)))
    :say(who) => :send(who, :say("speech {@speeches}"))
    :speak => :send(speaker, :say("speech {@speeches}"))
    :finish => :send(speaker, :finish)
    :cut => :send(chair, :cut(speaker.member()))
    :close(below) => :send(chair, :close(@topic_below(below)))
    :discipline(:bar(who)) => :send(chair, :bar(who.member()))
    :discipline(:bar_speaker) => :send(chair, :bar(speaker.member()))
    :discipline(:bar_objector) =>
      :send(chair, :bar((@objections.last()?.who else speaker).member()))
    :discipline(:bar_stranger) => :send(chair, :bar(Member { name: "ann", organization: "bolt" }))
    :discipline(:unbar(who)) => :send(chair, :unbar(who.member()))
    :discipline(:pardon) => :send(chair, :unbar((@barred.keys().first() else speaker).member()))
    :plan(planning) => :send(chair, @action_for(planning))
    :ration(rationing) => :send(chair, @limit_for(rationing))
    :meddle(who, :ration(rationing)) => :send(who, @limit_for(rationing))
    :meddle(who, :plan(planning)) => :send(who, @action_for(planning))
    :meddle(who, :unbar(other)) => :send(who, :unbar(other.member()))
    :meddle(who, :bar(other)) => :send(who, :bar(other.member()))
    :meddle(who, :finish) => :send(who, :finish)
    :meddle(who, :cut(other)) => :send(who, :cut(other.member()))
    :meddle(who, :close(topic)) => :send(who, :close(topic))
    :wait(ticks) => :wait(ticks * @tick_ms)
    :mishap(:hang_up(who)) => :hang_up(who)
    :mishap(:dial_in(who)) => :dial_in(who)
    :mishap(:drop_speaker) => :hang_up(speaker)
    :mishap(:restart(stop)) => :restart(stop)
  }
}

fn Model.action_for(self, planning: Planning) -> Action {
  match planning {
    :list(ticks) => :list((2 * ticks + 1) * @tick_ms, "business {@items}")
    :begin(place) => :begin(@upcoming.get(place)?.number else place)
    :extend(ticks) => :extend(@in_hand?.number else ticks, (ticks + 1) * @tick_ms)
    :strike(place) => :strike(@upcoming.get(place)?.number else place)
  }
}

fn Model.limit_for(self, rationing: Rationing) -> Action {
  if rationing is :limit(ticks) { :limit((ticks + 1) * @tick_ms) } else { :lift_limit }
}

pub fn Model.topic_below(self, below: Int) -> Int {
  @discussions[@discussions.size - 1 - below % @discussions.size].id
}

table purpose_of(kind: Kind, topic: Int) -> Purpose {
  :point_of_order | _ => :point_of_order
  :question       | _ => :question(topic)
  :reply          | _ => :reply(topic)
  :new_topic      | _ => :new_topic(topic, "title 0")
}

// ## Acting

// Returns the reply.
pub fn Model.act(edit self, who: Who, action: Action) -> Text {
  @save()
  speaker = @speakers.last()?.who
  match action {
    :ask(:point_of_order) => return @object(who)
    :ask(:question(topic)) => return @ask(who, :question, topic, "")
    :ask(:reply(topic)) => return @ask(who, :reply, topic, "")
    :ask(:new_topic(topic, title)) => return @ask(who, :new_topic, topic, title)
    :withdraw(ticket) => {
      if not @waiters().any(it => it.ticket == ticket and it.who == who) {
        return "ERR no_such_request"
      }

      @remove_waiters(it => it.ticket == ticket)
    }
    :say(words) => {
      if speaker != who { return "ERR not_your_floor" }
      @speeches += 1
      @tell("SAID {who.label()} {words}")
      topic = @speakers[@speakers.size - 1].topic
      if @notes.last_where(it => it.topic == topic)?.opens is not none {
        @note(topic, who, "continued")
      }

      @notes.push(Note { topic, line: "  {who.label()}: {words}" })
    }
    :finish => {
      if speaker != who { return "ERR not_your_floor" }
      @end_turn("done")
    }
    :cut(member) => {
      if who != chair { return "ERR not_chair" }
      if speaker?.member() != member { return "ERR not_speaking" }
      @end_turn("cut")
    }
    :close(topic) => {
      if who != chair { return "ERR not_chair" }
      if topic == 0 { return "ERR agenda_stays_open" }
      level = @discussions.find_where(it => it.id == topic) else return "ERR no_such_topic"
      @close(level, chair.label())
    }
    :bar(member) => {
      if who != chair { return "ERR not_chair" }
      target = Who.all.first_where(it => it.member() == member) else return "ERR no_such_member"
      if target == chair { return "ERR is_chair" }
      if not @barred.add(target) { return "ERR already_barred" }
      @tell("BARRED {target.label()} {chair.label()}")
      @note(@topic_below(0), chair, "barred {target.label()} from points of order")
      @objections.retain(it => it.who != target)
      @end_turns("cut", it => it.who == target and it.kind is :point_of_order)
    }
    :unbar(member) => {
      if who != chair { return "ERR not_chair" }
      target = @barred.keys().first_where(it => it.member() == member) else return "ERR not_barred"
      @barred.swap_remove(target)
      @tell("UNBARRED {target.label()} {chair.label()}")
      @note(@topic_below(0), chair, "lifted the bar on {target.label()}")
    }
    :list(ms, title) => {
      if who != chair { return "ERR not_chair" }
      if @upcoming.size == 50 { return "ERR too_many_items" }
      @items += 1
      @upcoming.push(Business { number: @items, title, ms })
      @tell("LISTED {@items} {ms} {title}")
      return "OK {@items}"
    }
    :strike(number) => {
      if who != chair { return "ERR not_chair" }
      if not @upcoming.any(it => it.number == number) { return "ERR no_such_item" }
      @upcoming.retain(it => it.number != number)
      @tell("STRUCK {number} {chair.label()}")
    }
    :begin(number) => {
      if who != chair { return "ERR not_chair" }
      place = @upcoming.find_where(it => it.number == number) else return "ERR no_such_item"
      for level in reverse 1..@discussions.size { @close(level, chair.label()) }
      @take_up(place)
    }
    :extend(number, ms) => {
      if who != chair { return "ERR not_chair" }
      if @in_hand?.number != number { return "ERR no_such_item" }
      left = (@in_hand?.ms else 0) + ms
      if left > 24h.ms() { return "ERR too_long" }
      @in_hand = @in_hand.map(it => Business { ..it, ms: left })
      @save()
      @tell("EXTENDED {number} {left} {chair.label()}")
      @note(@topic_below(0), chair, "extended item {number}")
    }
    :limit(ms) => {
      if who != chair { return "ERR not_chair" }
      @limit_ms = ms
      @tell("LIMITED {ms} {chair.label()}")
      @note(@topic_below(0), chair, "limited turns to {ms / 1_000}s")
      for i, it in copy @speakers {
        if it.is_paused or it.kind is :point_of_order or it.ms_left <= ms { continue }
        @speakers[i].ms_left = ms
        @tell("SHORTENED {it.who.label()} {ms}")
      }
    }
    :lift_limit => {
      if who != chair { return "ERR not_chair" }
      if @limit_ms.take() is none { return "ERR no_limit" }
      @tell("UNLIMITED {chair.label()}")
      @note(@topic_below(0), chair, "lifted the limit on turns")
    }
  }

  @call_next()
  "OK"
}

fn Model.object(edit self, who: Who) -> Text {
  if @barred.has(who) { return "ERR barred" }
  if @speakers.last()?.who == who { return "ERR already_speaking" }
  if @objections.any(it => it.who == who) { return "ERR already_waiting" }
  @tickets += 1
  @objections.push(Waiter { ticket: @tickets, who, kind: :point_of_order, title: "" })
  @call_next()
  "OK {@tickets}"
}

fn Model.ask(edit self, who: Who, kind: Kind, topic: Int, title: Str) -> Text {
  level = @discussions.find_where(it => it.id == topic) else return "ERR no_such_topic"
  if kind is :new_topic and @discussions[level].depth == 32 { return "ERR too_deep" }
  turns = @speakers.filter(it => it.who == who and it.kind is not :point_of_order)
  if kind is not :new_topic and turns.any(it => it.topic == topic) { return "ERR already_speaking" }
  if @discussions[level].queue.any(it => it.who == who and it.kind == kind and it.title == title) {
    return "ERR already_waiting"
  }

  if @waiters().count(it => it.who == who) >= 20 { return "ERR too_many_requests" }
  @tickets += 1
  @discussions[level].queue.push(Waiter { ticket: @tickets, who, kind, title })
  @call_next()
  "OK {@tickets}"
}

fn Model.close(edit self, level: Size, by: Str) {
  Discussion { id, queue, .. } = @discussions.remove(level)
  @end_turns("closed", it => it.topic == id and it.kind is not :point_of_order)
  @tell("CLOSED #{id} {by}")
  @stamp(
    id,
    if by == "time" { "the topic was closed for lack of time" } else { "{by} closed the topic" },
  )
  for waiter in queue {
    @notes.push(Note { topic: id, line: "  {waiter.who.label()} was still waiting" })
    line = "DROPPED {waiter.ticket} #{id}"
    @news.push(News { line, only_for: waiter.who })
    if edit @notices.get(waiter.who) is some(lines) { lines.push(line) }
  }
}

pub fn Model.save(edit self) {
  @saved = @spoken
  @saved_item = @in_hand
}

pub fn Model.join(edit self, who: Who) {
  @save()
  @attendees.add(who)
  @tell("JOINED {who.label()}")
  if not @notices.has(who) {
    @notices[who] = []
    return
  }

  for line in @notices[who].last_items(20) { @news.push(News { line, only_for: who }) }
  if @speakers.last() is some(it) and it.who == who {
    @news.push(News { line: "HOLDING {it.kind.name} #{it.topic} {it.ms_left}", only_for: who })
  }
}

pub fn Model.hang_up(edit self, who: Who) {
  @save()
  _ = @notices.swap_remove(who)
  @remove_waiters(it => it.who == who)
  @end_turns("left", it => it.who == who)
  @call_next()
}

// After a power loss, the meeting is only known to have lasted until its last event. Otherwise it
// lasted until the server was told to stop, whatever anyone did after that.
pub fn Model.restart(edit self, stop: Stop) {
  if stop is not :power_loss { @save() }
  @spoken = @saved
  @in_hand = @saved_item
  @notices.clear()
  @remove_waiters(_ => true)

  now_ms = @now_ms
  if stop is :power_loss { @now_ms = @last_news_ms }
  @end_turns("left", _ => true)
  @wrap_up()
  @now_ms = now_ms
}

pub fn Model.is_attended(self) -> Bool { not @notices.is_empty() }

// The meeting only moves on once all this time has passed, as it does if the server is late.
pub fn Model.wait(edit self, ms: Int) {
  is_item_timed = @is_attended() and @speakers.last()?.kind != Kind.point_of_order
  (speakers, lines) = (@speakers.size, @news.size)
  for _ in 0..ms {
    @now_ms += 1
    if is_item_timed { @tick_item() }
    if @speakers.size == speakers { @tick_turn() }
  }

  if @news.size == lines { return }
  @save()
  @call_next()
}

fn Model.tick_item(edit self) {
  edit item = @in_hand else return
  if item.ms == 0 { return }
  item.ms -= 1
  if item.ms == 0 { @tell("EXPIRED {item.number}") }
}

fn Model.tick_turn(edit self) {
  edit speaker = @speakers.last() else return
  @spoken.increment(speaker.who.organization)
  speaker.ms_left -= 1
  if speaker.ms_left == 0 { @end_turn("time") }
}

pub fn Model.wait_until(edit self, ms: Int) {
  while @now_ms < ms and (@in_hand is not none or not @speakers.is_empty()) { @wait(1) }
  @now_ms = ms
}

// ## Items

fn Model.take_up(edit self, place: Size) {
  @topics += 1
  item = Business { ..@upcoming.remove(place), topic: @topics }
  @in_hand = item
  @save()
  @discussions.push(Discussion { id: item.topic, title: item.title, depth: 1 })
  @tell("OPENED #{item.topic} #0 {chair.label()} {item.title}")
  @tell("BEGUN {item.number} #{item.topic} {item.ms}")
  @notes.push(Note { topic: 0, line: "#{item.topic} {item.title}", opens: item.topic })
  @stamp(item.topic, "item {item.number} began")
}

fn Model.wrap_up(edit self) {
  item = @in_hand else return
  if item.ms == 0 and @speakers.is_empty() and @objections.is_empty() {
    for level in reverse 1..@discussions.size { @close(level, "time") }
  }

  if @discussions.size > 1 { return }
  @in_hand = none
  @save()
  if not @upcoming.is_empty() { @take_up(0) }
}

// ## Turns

pub fn Model.waiters(self) -> List<Waiter> { @objections + @discussions.flat_map(it => it.queue) }

fn Model.remove_waiters(edit self, matches: fn(Waiter) -> Bool) {
  @objections.retain(waiter => not matches(waiter))
  for edit discussion in @discussions { discussion.queue.retain(waiter => not matches(waiter)) }
}

fn Model.end_turn(edit self, why: Str) {
  holder = @speakers.last()
  @end_turns(why, it => it == holder)
}

fn Model.end_turns(edit self, why: Str, matches: fn(Speaker) -> Bool) {
  for speaker in @speakers.filter(matches) {
    @tell("ENDED {speaker.who.label()} {why}")
    if why != "done" { @note(speaker.topic, speaker.who, how_it_ended(why)) }
  }

  @speakers.retain(speaker => not matches(speaker))
}

fn in_calling_order(queue: [Waiter], spoken: Map<Text, Int>) -> List<Waiter> {
  [Kind.point_of_order, :question, :reply, :new_topic].flat_map(kind => {
    queue.filter(it => it.kind == kind).sorted_by(it => spoken.get(it.who.organization) else 0)
  })
}

fn Model.call_next(edit self) {
  @wrap_up()
  if @speakers.last()?.kind == Kind.point_of_order { return }
  objector = in_calling_order(@objections, @spoken).first()
  @set_paused(objector is not none)
  first_in_queue = in_calling_order(@discussions[@discussions.size - 1].queue, @spoken).first()
  if objector is some(waiter) {
    @call(waiter)
  } else if @speakers.is_empty() and @in_hand?.ms != 0 and first_in_queue is some(waiter) {
    @call(waiter)
  }
}

fn Model.set_paused(edit self, is_paused: Bool) {
  speaker = @speakers.pop() else return
  @speakers.push(Speaker { ..speaker, is_paused })
  if speaker.is_paused == is_paused { return }
  (event, note) = if is_paused { ("PAUSED", "was interrupted") } else { ("RESUMED", "resumed") }
  @tell("{event} {speaker.who.label()} {speaker.ms_left}")
  @note(speaker.topic, speaker.who, note)
}

fn Model.call(edit self, waiter: Waiter) {
  Waiter { ticket, who, kind, title } = waiter
  @remove_waiters(it => it.ticket == ticket)
  if kind is :new_topic {
    parent = @discussions[@discussions.size - 1]
    @topics += 1
    @tell("OPENED #{@topics} #{parent.id} {who.label()} {title}")
    @notes.push(Note { topic: parent.id, line: "#{@topics} {title}", opens: @topics })
    @discussions.push(Discussion { id: @topics, title, depth: parent.depth + 1 })
  }

  var ms_left = ticks_for(kind) * @tick_ms
  if @limit_ms is some(ms) and ms < ms_left and kind is :question | :reply | :new_topic {
    ms_left = ms
  }

  speaker = Speaker { who, kind, topic: @topic_below(0), ms_left }
  @speakers.push(speaker)
  @tell("FLOOR {who.label()} {kind.name} #{speaker.topic} {speaker.ms_left}")
  @note(speaker.topic, who, how_it_began(kind))
}

// ## What's announced

pub fn Model.tell(edit self, line: Text) {
  @news.push(News { line })
  @last_news_ms = @now_ms
}

pub fn lines_for(who: Who, news: [News]) -> List<Text> {
  news.filter(it => it.only_for is none or it.only_for == who).map(it => it.line)
}

// ## STATUS

pub fn Model.status(self, present: [Who]) -> List<Text> {
  var lines = Who.all.filter(who => present.has(who)).map(who => "present {who.label()}")
  lines += Who.all.filter(who => @barred.has(who)).map(who => "barred {who.label()}")
  if @limit_ms is some(ms) { lines.push("limit {ms}") }
  if @in_hand is some(it) {
    lines.push("item {it.number} #{it.topic} {it.ms} {it.title}")
  }

  lines += @upcoming.map(it => "upcoming {it.number} {it.ms} {it.title}")
  for it in reverse @speakers {
    state = if it.is_paused { "paused" } else { "speaking" }
    lines.push("{state} {it.who.label()} {it.kind.name} #{it.topic} {it.ms_left}")
  }

  lines += @list_queue(@objections)
  for it in reverse @discussions {
    lines.push("topic #{it.id} {it.title}")
    lines += @list_queue(it.queue)
  }

  lines
}

fn Model.list_queue(self, queue: [Waiter]) -> List<Text> {
  in_calling_order(queue, @spoken).map(it => "waiting {it.who.label()} {it.kind.name} {it.ticket}")
}

// ## MINUTES

table how_it_began(kind: Kind) -> Str {
  :point_of_order => "raised a point of order"
  :question       => "asked a clarifying question"
  :reply          => "replied"
  :new_topic      => "raised the topic"
}

table how_it_ended(why: Str) -> Str {
  "time" => "ran out of time"
  "left" => "was disconnected"
  else   => "was stopped by the chair"
}

fn Model.note(edit self, topic: Int, who: Who, what: Str) { @stamp(topic, "{who.label()} {what}") }

// A scene's meeting is held just after nine o'clock.
fn Model.stamp(edit self, topic: Int, what: Str) {
  (minute, second) = (@now_ms / 60_000 % 60, @now_ms / 1_000 % 60)
  time = "2027-03-01T09:{minute.zero_pad(2)}:{second.zero_pad(2)}Z"
  @notes.push(Note { topic, line: "{time} {what}" })
}

pub fn Model.minutes(self) -> List<Text> {
  var lines: List<Text> = ["Attendance"]
  for organization in ["acme", "bolt", "core"] {
    names = Who.all
      .filter(who => @attendees.has(who) and who.organization == organization)
      .map(who => who.name)
    seconds = (@spoken.get(organization) else 0) / 1_000
    time = "{seconds / 60}m{(seconds % 60).zero_pad(2)}s"
    if not names.is_empty() {
      lines.push("  {organization}, {time} on the floor: {names.join(", ")}")
    }
  }

  lines += ["#0 Agenda"] + @minutes_of(0)
  if not @upcoming.is_empty() { lines.push("Not reached") }
  lines + @upcoming.map(it => "  {it.title}")
}

fn Model.minutes_of(self, topic: Int) -> List<Text> {
  var lines = List<Text>()
  for note in @notes.filter(it => it.topic == topic) {
    lines.push(note.line)
    if note.opens is some(inner) { lines += @minutes_of(inner) }
  }

  lines.map(line => "  {line}")
}
