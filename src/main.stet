// MEMBERS=ann@acme:TOKEN,… floor-queue --listen HOST:PORT [--data DIR]
//
// A meeting relay that carries one speaker at a time. README.md describes its protocol.
import cli
import net
import system
import tasks
import server/config
import server/listener
import server/rules
import server/saved_state
import ./member { Member }
import ./state { database }
import ./talk

data Options is cli.Cli {
  listen: net.Address,  // where members dial in
  data: cli.File?,      // the folder that holds this meeting (data by default)
}

fn read_tokens() -> config.Tokens {
  tokens = config.tokens_from_env("MEMBERS")
  if tokens.names().any(name => Member.parse(name) is none) {
    fail config.exit_error(2, "each name in MEMBERS has to be like ann@acme, in lower case")
  }

  tokens
}

fn serve(address: net.Address, tokens: config.Tokens) {
  has_listened = listener.serve(
    address.host,
    address.port,
    talk.options,
    port => Console.line("listening on {address.line_with_port(port)}"),
    connection => talk.handle_connection(edit connection, tokens),
    talk.send_goodbye,
  )
  if not has_listened { tasks.quit(1) }
}

// The exit code is 2 for a bad setting, 3 if the data is in use, 4 if it's damaged, and 1 for any
// other failure.
fn main() {
  system.private_file_modes()  // so that this machine's other users can't read the record
  options = cli.read<Options>("floor-queue")
  tokens = read_tokens()
  data: Path = options.data?.path() else "data"
  with saved_state.Store = database.open_in(data, saved_state.Options {}) {
    database.change(rules.no_caller(), (state, tx) => {
      tx.allow_when_full()
      state.reconvene(tx.now)
    })

    database.upkeep().run(() => serve(options.listen, tokens))
  }
}
