// relay --listen HOST:PORT [--data DIR]
//
// Passes candidates through their interviews. The recruiter signs in with the token in
// RECRUITER_TOKEN. README.md has the protocol.
import cli
import net
import system
import tasks
import server/auth_throttle
import server/config
import server/listener
import server/saved_state
import ./commands
import ./dispatcher
import ./people { Name }
import ./protocol
import ./state { database }
import ./switchboard { Switchboard }
import ./talk

// **Closing.** Whatever makes a change, it only erases the day in answer to CLOSE.
claim before state.note_erasure() inside talk.answer, talk.sign_in, dispatcher.take_turn {
  any commands.run_order(_, order, _, _) returned _ { order is :close_day }
}

// **Orders.** The order that's run is the one that was typed, by someone who gave the token.
claim before commands.run_order(_, order, _, _) inside talk.answer {
  any protocol.parse_recruiter_request(_) returned request {
    request is :order(typed) and identical(typed, order)
  }
}

claim before commands.run_order(_, _, _, _) inside talk.handle_connection {
  auth_throttle.verify_token_text returned :valid(_)
}

// **Leaving times.** Whatever makes a change, it only gives someone a new leaving time because they
// asked for one with their own pass, or in answer to an EXPECT for them before they've dialed in.
claim before state.note_change(was, saved) inside talk.answer, talk.sign_in, dispatcher.take_turn {
  every name: Name {
    not state.has_new_leaving_time(was, saved, name)
      or any commands.run_action(_, pass, action, _) returned _ {
        action is :set_leaving_time(_) and was.holder_of(pass) == name
      }
      or any commands.run_order(_, order, _, _) returned _ {
        order is :set_expected_hours(named, _, _) and named == name and not was.has_dialed_in(name)
      }
  }
}

// **Actions.** The action that's run is the one that was typed, or the leaving time in a JOIN.
claim before commands.run_action(_, pass, action, _) inside talk.answer, talk.sign_in {
  any protocol.parse_guest_request(_) returned request {
    request is :action(typed) and typed == action
  }
    or any protocol.parse_greeting(_) returned greeting {
      greeting is :guest(given, leaves) and given == pass and action == :set_leaving_time(leaves)
    }
}

// **Signing in.** A connection only gets the recruiter's view with the token.
claim before switchboard.plug_in(caller) inside talk.handle_connection {
  caller is :guest(_, _) or auth_throttle.verify_token_text returned :valid(_)
}

claim before talk.answer(caller, _, _, _) inside talk.handle_connection {
  caller is :guest(_, _) or auth_throttle.verify_token_text returned :valid(_)
}

data Options is cli.Cli {
  listen: net.Address,  // where people dial in
  data: cli.File?,      // the folder that holds the day (data by default)
}

// The exit code is 2 for a bad setting, 3 if the data is in use, 4 if it's damaged, and 1 for any
// other failure.
fn main() {
  system.private_file_modes()  // so that this machine's other users can't read what it saves
  options = cli.read<Options>("relay")
  tokens = config.token_from_env("RECRUITER_TOKEN", "recruiter")
  folder: Path = options.data?.path() else "data"
  with saved_state.Store = database.open_in(folder), Switchboard = switchboard.new() {
    database.upkeep().run(() => serve(options.listen, tokens))
  }
}

fn serve(address: net.Address, tokens: config.Tokens) {
  has_listened = listener.serve(
    address.host,
    address.port,
    talk.options,
    port => Console.line("listening on {address.line_with_port(port)}"),
    connection => talk.handle_connection(edit connection, tokens),
    talk.send_goodbye,
    background: dispatcher.run,
  )
  if not has_listened { tasks.quit(1) }
}
