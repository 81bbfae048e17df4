// relay --listen HOST:PORT [--data DIR]
//
// Passes candidates through their interviews. The recruiter signs in with the token in
// RECRUITER_TOKEN. README.md has the protocol.
import cli
import net
import system
import tasks
import server/config
import server/listener
import server/saved_state
import ./dispatcher
import ./state { database }
import ./switchboard { Switchboard }
import ./talk

data Options is cli.Cli {
  listen: net.Address,  // where people dial in
  data: cli.File?,      // the folder that holds the day (data by default)
}

// The exit code is 2 for a bad setting, 3 if the data is in use, 4 if it's damaged, and 1 for any
// other failure.
fn main() {
  system.private_file_modes()  // so that this machine's other users can't read what it saves
  options = cli.read<Options>("relay")
  tokens = config.token_from_env("RECRUITER_TOKEN", "recruiter")
  folder: Path = options.data?.path() else "data"
  with saved_state.Store = database.open_in(folder), Switchboard = switchboard.new() {
    database.upkeep().run(() => serve(options.listen, tokens))
  }
}

fn serve(address: net.Address, tokens: config.Tokens) {
  has_listened = listener.serve(
    address.host,
    address.port,
    talk.options,
    port => Console.line("listening on {address.line_with_port(port)}"),
    connection => talk.handle_connection(edit connection, tokens),
    talk.send_goodbye,
    background: dispatcher.run,
  )
  if not has_listened { tasks.quit(1) }
}
