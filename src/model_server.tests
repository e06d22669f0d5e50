// Plays generated meetings through the real main, and compares every line that each connection is
// sent with the plain model in model.tests.
import tasks
import server/scenarios { checkpoint, close, power_loss, send_sigterm, start, wait, write_bytes }
import ./floor { Action }
import ./main as program
import ./model { Afterthought, lines_for, Model, Step, Stop, Who, with_agenda }
import ./scenes/helpers { hear, send, token_of, usual_settings }

with scenarios

// Each step begins on a tick, so turns and items only run out on one, often just as a command
// arrives. The connections are read between ticks.
const tick_ms = 3_000

const turn_flags: List<Text> = [
  "--order-time", "6s", "--question-time", "9s", "--reply-time", "12s", "--topic-time", "15s",
]

// A line takes a few milliseconds to reach the server, and that varies. So the server's steady
// clock moves in jumps, and the model can give every time exactly.
const clock_jump_ms = 50

type JumpingClock {}

JumpingClock is Clock {
  forward now

  fn monotonic(self) -> MonotonicTime {
    MonotonicTime.distant_past() + Duration.from_ms(jumping_ms())
  }

  fn monotonic_micros(self) -> Int { jumping_ms() * 1_000 }
}

fn jumping_ms() -> Int { Clock.now().ms() / clock_jump_ms * clock_jump_ms }

fn main() -> u8 {
  with Clock = JumpingClock {} { program.main() }
}

// A member's connection, with the lines that it's due and those that it has got.
data Client { who: Who, connection: Text, due: List<Text> = [], got: List<Text> = [] }

type Meeting { model: Model, clients: List<Client> = [], dials: Int = 0 }

fn Meeting.new() -> Meeting {
  Meeting { model: Model { tick_ms, now_ms: checkpoint().at } }
}

fn Meeting.is_on_line(self, who: Who) -> Bool { @clients.any(client => client.who == who) }

fn Meeting.announce(edit self) {
  news = replace(edit @model.news, [])
  for edit client in @clients { client.due += lines_for(client.who, news) }
}

// Waits, and lets the model's clock catch up.
fn Meeting.await_ms(edit self, ms: Int) {
  wait(Duration.from_ms(ms))
  @model.wait_until(checkpoint().at)
  @announce()
}

fn Meeting.await_multiple(edit self, ms: Int) { @await_ms(ms - checkpoint().at % ms) }

fn Meeting.await_tick(edit self) { @await_multiple(tick_ms) }

// The server has acted on the tick by then, and its clock has yet to jump again.
fn Meeting.await_end_of_tick(edit self) {
  @await_tick()
  wait(Duration.from_ms(clock_jump_ms - 5))
}

// The reply is due after all that has happened so far, and before all that the command causes.
fn Meeting.send(edit self, who: Who, line: Str, reply: [Text]) {
  edit client = @clients.first_where(it => it.who == who) else panic("{who} isn't on the line")
  client.due += reply
  client.got += lines_of(send(client.connection, line))
  @announce()
}

fn lines_of(text: Str) -> List<Text> { text.lines().map(line => "{line}") }

fn Meeting.check_connections(edit self) {
  for edit client in @clients {
    client.got += lines_of(hear(client.connection))
    expect (client.who, replace(edit client.got, [])) == (client.who, replace(edit client.due, []))
  }
}

fn Meeting.dial_in(edit self, who: Who) {
  @await_tick()
  earlier = @clients.first_where(it => it.who == who)
  @clients.retain(it => it.who != who)
  @dials += 1
  @clients.push(Client { who, connection: "{who.name} {@dials}" })
  @model.join(who)
  @send(who, "HELLO {token_of(who.name)}", ["OK {who.label()}"])
  if earlier is some(client) {
    expect lines_of(hear(client.connection)) == client.due + ["BYE replaced"]
  }

  @check_connections()
}

fn Meeting.hang_up(edit self, who: Who) {
  @await_tick()
  index = @clients.find_where(it => it.who == who) else return
  close(@clients.remove(index).connection)
  @model.tell("LEFT {who.label()}")
  @model.hang_up(who)
  @announce()
}

// The latest client asks for a listing, between two ticks.
fn Meeting.check_listing(edit self, command: Str, expected: fn(Model) -> List<Text>) {
  who = @clients.last()?.who else return
  @await_multiple(clock_jump_ms)
  @send(who, command, expected(@model).map(line => "| {line}") + ["OK"])
  @check_connections()
}

fn line_for(action: Action, current: Int?) -> Text {
  match action {
    :ask(:point_of_order) => "ORDER"
    :ask(:question(id)) => "QUESTION{topic_argument(id, current)}"
    :ask(:reply(id)) => "REPLY{topic_argument(id, current)}"
    :ask(:new_topic(id, title)) => "TOPIC{topic_argument(id, current)} {title}"
    :withdraw(ticket) => "WITHDRAW {ticket}"
    :say(words) => "SAY {words}"
    :finish => "DONE"
    :cut(member) => "CUT {member.name}@{member.organization}"
    :close(id) => "CLOSE #{id}"
    :bar(member) => "BAR {member.name}@{member.organization}"
    :unbar(member) => "UNBAR {member.name}@{member.organization}"
    :list(ms, title) => "ITEM {ms / 1_000}s {title}"
    :strike(number) => "STRIKE {number}"
    :begin(number) => "BEGIN {number}"
    :extend(number, ms) => "EXTEND {number} {ms / 1_000}s"
    :limit(ms) => "LIMIT {ms / 1_000}s"
    :lift_limit => "LIMIT off"
  }
}

fn topic_argument(id: Int, current: Int?) -> Text {
  if current == id { "" } else { " #{id}" }
}

fn Meeting.take_step(edit self, step: Step) {
  match @model.choose(step) {
    :send(who, action) => {
      if not @is_on_line(who) { @dial_in(who) }
      current = @model.topic_below(0)
      @await_tick()

      // If a topic opens or closes at this very moment, the default is in doubt, so the line says.
      line = line_for(action, if @model.topic_below(0) == current { current } else { none })
      @send(who, line, [@model.act(who, action)])
    }
    :wait(ms) => for _ in 0..max(ms / tick_ms, 1) { @await_tick() }
    :dial_in(who) => @dial_in(who)
    :hang_up(who) => @hang_up(who)
    :restart(stop) => {
      @await_tick()
      if stop is :held_up(late) { @begin_lines(late) }

      // A power loss loses the time since the last save, and a shutdown keeps it.
      if stop is :power_loss { @await_ms(tick_ms - clock_jump_ms) } else { @await_end_of_tick() }
      match stop {
        :shutdown => send_sigterm()
        :power_loss => power_loss()
        :held_up(late) => _ = tasks.all(() => @finish_lines(late), () => send_sigterm())
      }

      @clients.clear()
      @model.restart(stop)
      @await_ms(clock_jump_ms)
      @await_tick()
      start([])
    }
  }

  @check_connections()
}

fn Meeting.begin_lines(edit self, late: Afterthought) {
  for edit client in @clients {
    client.got += lines_of(write_bytes(client.connection, late.name, 100ms).bytes().utf8_lossy())
  }

  @check_connections()
}

// The server has been told to stop, so nobody hears of anything that wasn't already due.
fn Meeting.finish_lines(self, late: Afterthought) {
  wait(1s)
  for client in @clients {
    match late {
      :done | :order | :status =>
        expect lines_of(send(client.connection, "")) == client.due + ["BYE shutdown"]
      :hang_up => close(client.connection)
      :silence => expect lines_of(hear(client.connection)) == client.due
    }
  }
}

fn play(steps: [Step], stop: Stop) {
  scenarios.run(main, settings: usual_settings() + turn_flags, () => {
    var meeting = Meeting.new()
    for who in Who.all { meeting.dial_in(who) }
    for step in steps {
      meeting.take_step(step)
      present = meeting.clients.map(client => client.who)
      meeting.check_listing("STATUS", model => model.status(present))
    }

    // Few members would redial by chance just when they had something to be told.
    for who in Who.all { meeting.dial_in(who) }

    // Few meetings would be minuted and stopped during a quiet turn by chance.
    meeting.take_step(:ask_now(:al, :point_of_order))
    meeting.await_multiple(1_000)
    meeting.check_listing("MINUTES", model => model.minutes())
    meeting.take_step(:mishap(:restart(stop)))
    meeting.dial_in(:bo)
    meeting.check_listing("MINUTES", model => model.minutes())
  })
}

test "each connection, STATUS and the minutes say just what the model does" (
  steps: [Step; 50],
  stop: Stop,
) {
  play(steps, stop)
}

test "they also do in a meeting that follows an agenda" (steps: [Step; 40], stop: Stop) {
  play(with_agenda(steps), stop)
}
