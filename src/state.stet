// The saved meeting. Everything that happens is added to its record, and connections only pass on
// what they find there, so the room never hears anything that a crash could lose.
import server/saved_state
import server/store
import ./events { Event, Item, TopicId }
import ./floor { Action, Floor, Setup }
import ./member { Member }
import ./promises/allowed { is_allowed }
import ./promises/changes { is_idle }
import ./refusal { Refusal }

// A place in the record, counting from 0.
pub type Position = Size

pub data Entry { at: Moment, event: Event }

// `member` has each member's notices, and the hang-ups that come between them.
pub data EntryIndexes { topic: store.Index<TopicId>, member: store.Index<Member> }

pub EntryIndexes is store.Indexes<Position, Entry> {
  fn add_keys(edit self, _position: Position, entry: Entry) {
    if entry.event.topic() is some(id) { @topic.add(id) }
    if entry.event is :dropped(member, _, _) | :left(member) { @member.add(member) }
  }
}

pub type Record = store.Table<Position, Entry, store.InMemory, EntryIndexes>

// One member's connection, from when they signed in.
pub data Session { member: Member, joined_at: Position }

// A connection's own number. Unlike its session, that's known before it has joined.
pub type ConnectionId = Int

// Someone who has joined. While they're on the line, `joined_at` is that of their session.
pub data Attendee { joined_at: Position? }

pub data AttendeeIndexes { present: store.Index<Member> }

pub AttendeeIndexes is store.Indexes<Member, Attendee> {
  fn add_keys(edit self, member: Member, attendee: Attendee) {
    if attendee.joined_at is not none { @present.add(member) }
  }
}

type Attendees = store.Table<Member, Attendee, store.InMemory, AttendeeIndexes>

// A plain field is written with every change, but a table's row only when it's put, and never if
// the table is Unsaved. So two single values are each kept as a table, under this key.
const only_row = 0

pub type State {
  // Each change writes all of `saved_floor`, so that leaves out what may be long. The upcoming
  // items are in `saved_items`, and the whole floor is in `live_floor`.
  saved_floor: Floor = Floor.new(),
  saved_items: store.Table<Int, List<Item>> = store.Table(),
  live_floor: store.Table<Int, Frozen<Floor>, store.Unsaved> = store.Table(),
  // The timekeeper's reading, up to which the floor's time has been counted.
  pub readonly clock_ms: Int = 0,
  pub readonly record: Record = store.Table(),
  pub readonly attendees: Attendees = store.Table(),
  connections: store.Table<ConnectionId, Session, store.Unsaved> = store.Table(),
}

pub State is store.Tables { saved_floor as "floor" }

pub const database = saved_state.Database<State>.new()

pub fn State.new() -> State { State {} }

pub State is saved_state.Stored {
  fn rules(before: State, after: State, edit tx: saved_state.Tx) {
    record_is_fixed = after.record.all_old_rows(before.record, _ => false)
    kept_record_is_fixed =
      tx.keeps_rule("an entry in the record is never changed or removed", record_is_fixed)
    proved require kept_record_is_fixed
  }
}

pub fn State.floor(self) -> Frozen<Floor> {
  @live_floor.get(only_row) else Frozen.of(@saved_floor.with_upcoming(@saved_upcoming()))
}

fn State.saved_upcoming(self) -> List<Item> { @saved_items.get(only_row) else [] }

fn State.set_floor(edit self, take floor: Floor) {
  // All that a restart keeps is saved, and no waiting request is.
  claim has_floor(self, old floor)
  claim identical(@saved_floor, (old floor).to_save()), @saved_floor.waiting == []
  claim @saved_upcoming() == (old floor).upcoming

  @saved_floor = floor.to_save()
  if floor.upcoming != @saved_upcoming() { @saved_items.put(only_row, floor.upcoming) }
  @live_floor.put(only_row, Frozen.of(floor))
}

// Keeps what `change` makes of the floor, and records its events.
inline fn State.change_floor<E>(
  edit self,
  at: Moment,
  change: fn(edit Floor) -> List<Event> fails E,
) fails E {
  var floor = @floor().into_owned()
  events = change(edit floor)
  @set_floor(floor)
  @write_down(events, at)
}

// The position that the next entry will have.
pub fn State.end(self) -> Position { @record.size() }

pub fn State.last_event_at(self) -> Moment? { @record.get(try Position.of(@end() - 1))?.at }

// Returns the topic's first entry from `start` up to `end`.
pub fn next_on_topic(
  record: Record,
  id: TopicId,
  start: Position,
  end: Position,
) -> (Position, Entry)? {
  var rows = record.all_with_key(it => it.topic, id).from(start).before(end)
  row = try rows.next()
  (row.key(), row.value())
}

// The member's latest notices since they were last absent, oldest first. Every absence begins with
// their LEFT, even one that a restart caused, so there are none for a member who is absent now.
pub fn State.latest_notices(self, member: Member, max_count: Size) -> List<Event> {
  latest = @record.all_with_key(it => it.member, member).reversed().limit(max_count).values()
  count = latest.find_where(entry => entry.event is :left(_)) else latest.size
  latest[..count].map(entry => entry.event).reversed()
}

// The record has grown by just these events, in this order.
spec fn has_added(before: State, after: State, events: [Event]) -> Bool {
  after.end() == before.end() + events.size
    and (every i in 0..events.size { after.record.row(before.end() + i)?.event == events[i] })
    and keeps_entries(before, after)
}

spec fn keeps_entries(before: State, after: State) -> Bool {
  every position: Position {
    before.record.row(position) is none
      or identical(after.record.row(position), before.record.row(position))
  }
}

// The floor's claims are about one call. This ties each call to the floor that's kept between them.
spec fn has_floor(state: State, floor: Floor) -> Bool { identical(state.floor().value, floor) }

fn State.write_down(edit self, events: [Event], at: Moment) {
  claim has_added(old self, self, events)

  for event in events { @record.insert(@end(), Entry { at, event }) }
}

// The time that has passed since the last change.
fn State.uncounted_ms(self, now_ms: Int) -> Size {
  Size.of(now_ms - @clock_ms) else panic("the steady clock never goes back")
}

fn State.is_attended(self) -> Bool { @attendees.all_by(it => it.present).first() is not none }

// The floor as it's listed, with the time since the last change counted.
pub fn State.floor_at(self, now_ms: Int) -> Floor {
  @floor().charged(@uncounted_ms(now_ms), @is_attended())
}

pub fn State.advance_clock(edit self, now_ms: Int, at: Moment) {
  claim Floor.pass_time.calls.size == 1, @clock_ms == now_ms
  claim before Floor.pass_time(floor, ms, _) {
    has_floor(old self, floor) and ms == now_ms - old @clock_ms
  }

  claim every Floor.pass_time(floor, _, _) returned _ { has_floor(self, floor) }
  claim last Floor.pass_time returned events and has_added(old self, self, events)

  elapsed = @uncounted_ms(now_ms)
  is_attended = @is_attended()
  @clock_ms = now_ms
  @change_floor(at, floor => floor.pass_time(elapsed, is_attended))
}

// The timekeeper's reading at which the current turn will run out.
pub fn State.deadline_ms(self) -> Int? { @floor().holder.map(turn => @clock_ms + turn.ms_left) }

// The reading at which the current turn or the item will run out, whichever is first.
pub fn State.alarm_ms(self) -> Int? {
  expiry = @floor().ms_to_expiry(@is_attended()).map(ms => @clock_ms + ms)
  [@deadline_ms(), expiry].filter_map(it => it).min()
}

// Replaces the member's earlier session, if they have one. They keep their turn and their requests.
pub fn State.join(edit self, member: Member, at: Moment) -> Session {
  // No earlier session began at this place in the record, and only this one is now the member's.
  claim result == Session { member, joined_at: (old self).end() }
  claim @attendees.row(member)?.joined_at == result.joined_at
  claim has_added(old self, self, [:joined(member)]), has_floor(self, (old self).floor())

  session = Session { member, joined_at: @end() }
  @attendees.put(member, Attendee { joined_at: session.joined_at })
  @write_down([:joined(member)], at)
  session
}

pub fn State.is_current(self, session: Session) -> Bool {
  @attendees.get(session.member) is some(attendee) and attendee.joined_at == session.joined_at
}

pub fn State.act(edit self, session: Session, action: Action, at: Moment) fails Refusal {
  // Only a member's latest session acts for them, and the record gets just what came of it.
  claim succeeds
    == (old @attendees.row(session.member)?.joined_at == session.joined_at
      and is_allowed((old self).floor(), session.member, action))
  claim before Floor.act(floor, member, asked) {
    has_floor(old self, floor) and member == session.member and asked == action
  }

  claim Floor.act.calls.size <= 1
  claim every Floor.act(floor, _, _) returned _ { has_floor(self, floor) }
  claim if succeeds {
    last Floor.act returned events and has_added(old self, self, events)
  }

  claim if fails { identical(self, old self) }

  if not @is_current(session) { fail Refusal.replaced }
  @change_floor(at, floor => floor.act(session.member, action))
}

// Does nothing if the session has already ended or been replaced.
pub fn State.leave(edit self, session: Session, at: Moment) {
  claim if old @attendees.row(session.member)?.joined_at == session.joined_at {
    last Floor.leave(member: session.member) returned events
      and has_added(old self, self, [:left(session.member)] + events)
  } else {
    identical(self, old self)
  }

  claim Floor.leave.calls.size <= 1
  claim before Floor.leave(floor, _) { has_floor(old self, floor) }
  claim every Floor.leave(floor, _) returned _ { has_floor(self, floor) }
  claim if is_idle((old self).floor()) { has_floor(self, (old self).floor()) }

  if not @is_current(session) { return }
  @attendees.put(session.member, Attendee { joined_at: none })
  @write_down([:left(session.member)], at)
  @change_floor(at, floor => floor.leave(session.member))
}

pub fn State.connect(edit self, id: ConnectionId, member: Member, at: Moment) -> Session {
  session = @join(member, at)
  @connections.insert(id, session)
  session
}

// Skips any connection that never joined, or has already ended.
pub fn State.disconnect(edit self, ids: [ConnectionId], at: Moment) {
  claim keeps_entries(old self, self)

  for id in ids {
    invariant keeps_entries(old self, self)

    session = @connections.get(id) else continue
    @connections.remove(id)
    @leave(session, at)
  }
}

// ## Sittings

// Begins a sitting, with the timekeeper's reading at 0. If the last one wasn't adjourned, as after
// a crash, its turns and sessions end here.
pub fn State.reconvene(edit self, setup: Setup, at: Moment) {
  claim keeps_entries(old self, self)

  // The floor is left just as Floor.reconvene leaves it, whose claims say what's kept.
  claim Floor.reconvene.calls.size == 1
  claim before Floor.reconvene(floor, _) { has_floor(old self, floor) }
  claim every Floor.reconvene(floor, _) returned _ { has_floor(self, floor) }

  // The floor is cleared first, so that no member's leaving passes it to another.
  claim before Floor.leave(floor, _) { is_idle(floor) }

  @clock_ms = 0
  @change_floor(at, floor => floor.reconvene(setup))
  @end_sessions(at)
}

// Ends the sitting as of the timekeeper's reading `stop_ms`.
pub fn State.adjourn(edit self, stop_ms: Int, at: Moment) {
  claim keeps_entries(old self, self)

  // Just the time up to the stop is counted, and in the one way that calls nobody.
  claim Floor.adjourn.calls.size == 1
  claim never uses Floor.pass_time
  claim before Floor.adjourn(floor, ms, _) {
    has_floor(old self, floor) and old @clock_ms + ms == max(stop_ms, old @clock_ms)
  }

  claim every Floor.adjourn(floor, _, _) returned _ { has_floor(self, floor) }
  claim before State.end_sessions(state, _) {
    last Floor.adjourn returned events and has_added(old self, state, events)
  }

  // The floor is cleared first, so that no member's leaving passes it to another.
  claim before Floor.leave(floor, _) { is_idle(floor) }

  // A change may have been taken up in the instant before the listener learned of the signal.
  elapsed = max(stop_ms - @clock_ms, 0)
  is_attended = @is_attended()
  @clock_ms += elapsed
  @change_floor(at, floor => floor.adjourn(elapsed, is_attended))
  @end_sessions(at)
}

// No connection outlives a sitting, so everyone who is still present leaves.
fn State.end_sessions(edit self, at: Moment) {
  proved require is_idle(@floor())
  claim keeps_entries(old self, self), has_floor(self, (old self).floor())

  for (member, attendee) in @attendees.all().to_list() {
    invariant keeps_entries(old self, self)
    invariant has_floor(self, (old self).floor())

    if attendee.joined_at is some(joined_at) { @leave(Session { member, joined_at }, at) }
  }
}
