// Handles one connection: it signs the member in, answers their commands, and passes on the record
// as that grows. Four things stand for a member who is on the line:
// - Their Attendee is saved, and outlasts every connection. It says which Session is current.
// - A Session begins as a connection joins, and acts for them until they leave or sign in again.
// - The connection's Seat reports the hang-up that ends its Session, however its task ends.
// - Its Conversation holds that Seat and Session, and reads and writes the lines.
import error
import net
import tasks
import server/auth_throttle
import server/config
import server/listener
import server/rate
import server/saved_state
import ./commands
import ./floor { Action }
import ./hang_ups
import ./member { Member }
import ./minutes { Minutes }
import ./protocol
import ./refusal { Refusal }
import ./state { ConnectionId, database, Position, Session }
import ./timekeeper { check_not_stopping, Stopping, Timekeeper }

const max_line_size = 2_048
const entries_per_write = 32

// Nobody talks this fast, and it keeps one member from flooding the room or filling the record.
const pace = rate.Rate { name: "commands", n: 20, per: 1s, burst: 200 }

// Each connection takes one of the listener's slots, which everyone shares. These two limits keep a
// member to a few dozen. An excess sign-in is refused, since it would hold a slot while it waited.
const sign_ins = rate.Rate { name: "sign-ins", n: 2, per: 1s, burst: 10 }
const time_to_finish = 5s

pub const options: listener.Options = listener.Options {
  idle_timeout: 30s,  // This is only the time to sign in.
  shutdown_timeout: 4s,
  files_per_connection: 0,
  memory_per_connection: 128 << 10,
}

// However a connection ends, its Seat is dropped, and the member leaves.
unique type Seat { id: ConnectionId } cleanup hang_ups.add(id)

// `heard` is how much of the record the connection has been sent. While `is_too_long` is set, the
// start of the line that's arriving has been dropped.
type Conversation {
  seat: Seat,
  session: Session,
  keeper: Timekeeper,
  heard: Position,
  is_too_long: Bool = false,
}

// The member has signed in on another connection.
data Replaced {}

pub fn handle_connection(
  edit connection: listener.Connection,
  tokens: config.Tokens,
  keeper: Timekeeper,
) {
  claim before attend(_, member, _) { last sign_in returned named and named == member }

  // A client that is refused isn't left to the listener, which would wait for it to stop sending.
  claim if succeeds { attend called or Net.close called }
  claim not fails listener.EndReason.too_long or attend called

  // A first line that's too long, or that's a browser's, is refused with no goodbye.
  signed_in = sign_in(edit connection, tokens) catch :too_long | :closed { none }
  member = signed_in else return turn_away(edit connection)
  attend(edit connection, member, keeper) catch e {
    match e {
      listener.EndReason(reason) => fail reason
      Stopping(_) => connection.send("BYE shutdown\n")
      error.Error(failure) => {
        Log.line("can't save a change: {failure}")
        connection.send("BYE down\n")
      }
    }
  }
}

// Only this function has the token, and it passes on nothing but whose it is.
fn sign_in(edit connection: listener.Connection, tokens: config.Tokens) -> Member? {
  claim if succeeds and result is some(member) {
    last auth_throttle.verify_token_text returned :valid(name) and Member.parse(name) == member
  }

  claim before listener.Connection.send(_, text) {
    text == "BYE hello_first\n" or text == "BYE bad_token\n" or text == "BYE try_later\n"
  }

  claim never uses Log except [
    auth_throttle.verify_token_text,
    listener.Connection.read_line,
    listener.Connection.send,
  ]
  claim never uses saved_state.Store

  connection.mark_idle()
  token = protocol.parse_hello(connection.read_line(max_line_size)) else {
    connection.send("BYE hello_first\n")
    return none
  }

  match auth_throttle.verify_token_text(connection.socket, token, tokens) {
    :valid(name) => return Member.parse(name) else panic("main checks every member's name")
    :invalid => connection.send("BYE bad_token\n")
    :try_later => connection.send("BYE try_later\n")
  }

  none
}

fn attend(edit connection: listener.Connection, member: Member, keeper: Timekeeper) {
  if not rate.spend(sign_ins, "{member}", 1) {
    connection.send("BYE try_later\n")
    return turn_away(edit connection)
  }

  // The Seat comes first, since the join may be saved even if this task is stopped while it waits.
  id = Random.below(Int.max_value())
  seat = Seat { id }
  (reminders, session) = keeper.change((state, tx) => {
    tx.allow_when_full()  // If the record fills memory, members can still fetch it.
    (commands.reminders(state, member), state.connect(id, member, tx.now))
  })

  var conversation = Conversation { seat, session, keeper, heard: session.joined_at }
  tasks.cancel_when(
    () => conversation.run(edit connection, reminders) catch Replaced(_) {
      connection.send("BYE replaced\n")
      connection.flush()
    },
    () => await_overstay(session),
  )
}

// The listener would keep the slot for some seconds if the client went on sending, so this closes
// the socket itself.
fn turn_away(edit connection: listener.Connection) {
  connection.flush()
  Net.shutdown(connection.socket)
  Net.close(connection.socket)
}

// Returns once the session has been replaced, and has had time to finish. Its connection may be
// stuck behind a client that doesn't read, and would then never learn of it.
fn await_overstay(session: Session) {
  while tasks.sleep(time_to_finish) is :woke and database.state().is_current(session) {}
  _ = tasks.sleep(time_to_finish)
}

fn Conversation.run(edit self, edit connection: listener.Connection, reminders: [Text]) {
  connection.send("OK {@session.member}\n")
  @catch_up(edit connection, @session.joined_at + 1)  // This is just their own JOINED.
  for reminder in reminders { connection.send("{reminder}\n") }

  // A member may only listen. TCP keepalive drops a dead one.
  connection.idle_timeout = forever
  loop {
    @catch_up(edit connection, database.state().end())
    heard = @heard
    news = database.watch(state => state.end() > heard)
    connection.mark_idle()
    input = connection.read_line_or(max_line_size, news.key, () => news.is_due()) catch :too_long {
      // Waiting for the line's end would hold up the events, so it's dropped a piece at a time.
      connection.skip(max_line_size)
      @is_too_long = true
      continue
    }

    if input is some(text) { @respond(edit connection, text) }
  }
}

fn Conversation.respond(edit self, edit connection: listener.Connection, text: [u8]) {
  keep_pace(edit connection, @session.member)

  // Timekeeper.change checks this too, but a listing or a line that's refused never gets there.
  check_not_stopping()
  if replace(edit @is_too_long, false) { return connection.send("ERR {Refusal.bad_text.name}\n") }

  command = protocol.parse_command(text, database.state().floor().current_topic()) catch reason {
    return connection.send("ERR {reason.name}\n")
  }

  match command {
    :act(action) => @act(edit connection, action)
    :status => @send_status(edit connection)
    :minutes => @send_minutes(edit connection)
  }
}

// A member who sends too fast is slowed down and not refused, so that a long paste loses no lines.
fn keep_pace(edit connection: listener.Connection, member: Member) {
  while not rate.spend(pace, "{member}", 1) {
    connection.flush()
    if tasks.sleep(pace.per / pace.n) is not :woke { fail listener.EndReason.aborted }
  }
}

// The reply comes after all that happened before the action, and before all that the action caused.
fn Conversation.act(edit self, edit connection: listener.Connection, action: Action) {
  session = @session
  (position, reply) = @keeper.change((state, tx) => {
    (state.end(), commands.act(edit state, session, action, tx.now))
  }) catch error.Error(e) {
    if not e.had_no_effect() { fail e }
    return connection.send("ERR not_saved\n")
  }

  @catch_up(edit connection, position)
  connection.send("{reply}\n")
}

fn Conversation.send_status(edit self, edit connection: listener.Connection) {
  end = database.state().end()
  lines = commands.status(database.state(), @keeper.now_ms())
  @catch_up(edit connection, end)
  connection.send("{protocol.listing(lines)}OK\n")
}

fn Conversation.send_minutes(edit self, edit connection: listener.Connection) {
  // The minutes stop just where the events that the member was sent do.
  claim before Minutes.new(stop) { last Conversation.catch_up(end: stop) returned _ }

  end = database.state().end()
  heading = minutes.heading(database.state(), @keeper.now_ms())
  footer = minutes.footer(database.state())
  @catch_up(edit connection, end)
  connection.send(protocol.listing(heading))

  var pages = Minutes(end)
  while not pages.is_finished() {
    page = pages.next_page(database.state().record, entries_per_write)
    connection.send(protocol.listing(page))
    if not tasks.yield_now() { fail listener.EndReason.aborted }  // The meeting goes on meanwhile.
  }

  connection.send("{protocol.listing(footer)}OK\n")
}

// Sends what happened before `end`. A slow client only falls behind in the record, so it holds up
// nobody else and needs no outbox.
fn Conversation.catch_up(edit self, edit connection: listener.Connection, end: Position) {
  session = @session
  while @heard < end {
    entries =
      database.state().record.all().from(@heard).before(end).limit(entries_per_write).values()
    var text = ""
    for entry in entries {
      if entry.event == :joined(session.member) and @heard != session.joined_at {
        connection.send(text)
        fail Replaced {}
      }

      if protocol.announce(entry.event, session.member) is some(news) { text.add("{news}\n") }
      @heard += 1
    }

    connection.send(text)
  }
}

// The listener calls this whenever a connection ends, unless handle_connection returned normally.
pub fn send_goodbye(socket: net.Conn, reason: listener.EndReason) {
  match reason {
    :full => _ = Net.write(socket, "BYE full\n")
    :draining => _ = Net.write(socket, "BYE shutdown\n")
    :idle | :too_long | :stopped(_) | :closed | :aborted => {}
  }
}
