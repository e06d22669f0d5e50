// MEMBERS=ann@acme:TOKEN,… floor-queue --listen HOST:PORT --chair MEMBER [--data DIR] …
//
// A meeting relay that carries one speaker at a time. README.md describes its protocol.
import cli
import net
import system
import tasks
import server/config
import server/listener
import server/saved_state
import ./events { TurnMs }
import ./floor { Floor, Setup, TurnLengths }
import ./hang_ups
import ./member { Member }
import ./privacy
import ./state { database, State }
import ./talk
import ./timekeeper { Timekeeper }

// No command is judged on a floor whose clock is behind, even if the timekeeper is late.
claim before Floor.act inside Timekeeper.change { State.advance_clock returned _ }

// Once the server is told to stop, no tick, command, sign-in or hang-up is taken up.
claim before Floor.pass_time inside Timekeeper.change { listener.is_stopping returned false }
claim before Floor.act inside Timekeeper.change { listener.is_stopping returned false }
claim before State.join inside Timekeeper.change { listener.is_stopping returned false }
claim before State.disconnect inside Timekeeper.change { listener.is_stopping returned false }

data Options {
  listen: net.Address,           // where members dial in
  chair: List<Text>,             // a member who runs the agenda, and may close, cut and bar
  data: cli.File?,               // the folder that holds this meeting (data by default)
  order_time: Duration = 30s,    // the length of a turn for a point of order
  question_time: Duration = 1m,  // the same for a clarifying question
  reply_time: Duration = 2m,     // the same for a reply
  topic_time: Duration = 3m,     // the same for a new topic
}

Options is cli.Cli { chair as "--chair" }

fn Options.chairs(self, tokens: config.Tokens) -> List<Member> {
  if @chair.is_empty() or not @chair.all(name => tokens.has(name)) {
    fail config.exit_error(2, "--chair has to name someone in MEMBERS")
  }

  parse_members(@chair)
}

fn parse_members(names: [Text]) -> List<Member> {
  names.map(name => Member.parse(name) else panic("read_tokens checks every name"))
}

fn Options.turn_lengths(self) -> TurnLengths {
  TurnLengths {
    point_of_order: turn_ms(@order_time),
    question: turn_ms(@question_time),
    reply: turn_ms(@reply_time),
    new_topic: turn_ms(@topic_time),
  }
}

fn turn_ms(length: Duration) -> TurnMs {
  TurnMs.of(length.ms()) else fail config.exit_error(2, "a turn has to last from 1ms to 24h")
}

fn read_tokens() -> config.Tokens {
  tokens = config.tokens_from_env("MEMBERS")
  if tokens.names().any(name => Member.parse(name) is none) {
    fail config.exit_error(2, "each name in MEMBERS has to be like ann@acme, in lower case")
  }

  tokens
}

fn serve(address: net.Address, tokens: config.Tokens, keeper: Timekeeper) {
  has_listened = listener.serve(
    address.host,
    address.port,
    talk.options,
    port => Console.line("listening on {address.line_with_port(port)}"),
    connection => talk.handle_connection(edit connection, tokens, keeper),
    talk.send_goodbye,
    background: () => _ = tasks.all(() => keeper.run(), () => hang_ups.keep_saving(keeper)),
  )
  if not has_listened { tasks.quit(1) }
}

// README.md lists the exit codes.
fn main() {
  system.private_file_modes()  // so that this machine's other users can't read the record
  options = cli.read<Options>("floor-queue")
  tokens = read_tokens()
  setup = Setup {
    members: Frozen.of(parse_members(tokens.names())),
    chairs: options.chairs(tokens),
    lengths: options.turn_lengths(),
  }

  data: Path = options.data?.path() else "data"
  with saved_state.Store = database.open_in(data, saved_state.Options {}),
      hang_ups.Unsaved = hang_ups.new() {
    keeper = timekeeper.start(setup)
    database.upkeep().run(() => keeper.sit(() => serve(options.listen, tokens, keeper)))
  }
}
