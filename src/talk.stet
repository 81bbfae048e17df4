// Handles one connection. A change gets its reply only once it's safely on disk.
import error
import net
import tasks
import server/auth_throttle
import server/config
import server/listener
import server/rules
import ./advisor
import ./commands
import ./passes { PassHash }
import ./people { Name }
import ./protocol { Action, Order, Query }
import ./refusal { Refusal }
import ./state { database, State }
import ./switchboard { Caller, Plug }

const max_line_size = 4_096

pub const options: listener.Options = listener.Options {
  request_read_timeout: 5m,  // Someone may be typing by hand.
  shutdown_timeout: 4s,
}

pub fn handle_connection(edit connection: listener.Connection, tokens: config.Tokens) {
  connection.mark_idle()  // A shutdown doesn't wait for a connection that is between requests.
  greeting = connection.read_line(max_line_size)

  // A stranger may be speaking some other protocol, so its later lines mustn't run as commands.
  caller = sign_in(connection, greeting, tokens) catch reason {
    return connection.send("{refusal_line(reason)}\n")
  }

  connection.send("OK {if caller is :guest(name, _) { name } else { "recruiter" }}\n")
  connection.idle_timeout = forever  // A caller may only listen. TCP keepalive drops a dead one.
  plug = switchboard.plug_in(caller)
  loop {
    output = plug.take_output()
    connection.send(output.text)
    if output.is_last { return }

    connection.mark_idle()
    line =
      connection.read_line_or(max_line_size, plug.wake_key(), () => plug.has_output()) else continue
    if line.trim().is_empty() { continue }
    reply = answer(caller, line, edit connection, plug) catch reason { refusal_line(reason) }
    connection.send("{reply}\n")
  }
}

// The listener calls this whenever a connection ends, unless handle_connection returned normally.
pub fn send_goodbye(socket: net.Conn, reason: listener.EndReason) {
  match reason {
    :full => _ = Net.write(socket, "* BYE the relay is full\n")
    :draining => _ = Net.write(socket, "* BYE the relay is stopping\n")
    :too_long => _ = Net.write(socket, "* BYE that line is too long\n")
    :idle | :stopped(_) | :closed | :aborted => {}
  }
}

fn sign_in(connection: listener.Connection, greeting: [u8], tokens: config.Tokens) -> Caller {
  match protocol.parse_greeting(greeting) {
    :recruiter(token) => match auth_throttle.verify_token_text(connection.socket, token, tokens) {
      :valid(_) => :recruiter
      :invalid => fail Refusal.denied
      :try_later => fail Refusal.try_later
    }
    :guest(pass, leaves) => {
      name = database.state().holder_of(pass) else fail Refusal.denied
      _ = act(pass, :set_leaving_time(leaves))  // Plugging in announces this.
      :guest(name, pass)
    }
  }
}

fn answer(caller: Caller, line: [u8], edit connection: listener.Connection, plug: Plug) -> Text {
  // A guest looks things up, acts and speaks as nobody but themselves.
  claim before switchboard.current_notices(asker) { asker == caller }
  claim before switchboard.current_plan(asker) { asker == caller }
  claim before commands.run_action(_, used, _, _) { caller is :guest(_, pass) and used == pass }
  claim before act(used, _) { caller is :guest(_, pass) and used == pass }
  claim before switchboard.say(used, _, _) { caller is :guest(_, pass) and used == pass }

  match caller {
    :recruiter => match protocol.parse_recruiter_request(line) {
      :order(order) => switchboard.announce_order(order, () => carry_out(order))
      :remedy(candidate) => advise(candidate, edit connection, plug)
      :query(query) => listing(look_up(caller, query))
    }
    :guest(_, pass) => match protocol.parse_guest_request(line) {
      :say(receiver, words) => {
        switchboard.say(pass, receiver, words)
        "OK"
      }
      :action(action) => {
        reply = act(pass, action)
        switchboard.announce()
        reply
      }
      :query(query) => listing(look_up(caller, query))
    }
  }
}

// A search takes seconds, and a warning mustn't wait for it.
fn advise(candidate: Name, edit connection: listener.Connection, plug: Plug) -> Text {
  (_, reply) = tasks.race(
    () => forward_notices(edit connection, plug) catch _ {},  // The reply's send will fail too.
    () => listing(advisor.advise(candidate)) catch reason { refusal_line(reason) },
  )
  reply
}

// Goes on until it's canceled, which never cuts a line short.
fn forward_notices(edit connection: listener.Connection, plug: Plug) {
  loop {
    output = plug.take_output()
    tasks.uncanceled(options.write_timeout, () => {
      connection.send(output.text)
      connection.flush()
    })

    if output.is_last or not plug.wake_key().wait_until(forever, () => plug.has_output()) { return }
  }
}

fn look_up(caller: Caller, query: Query) -> List<Text> {
  match query {
    :status => switchboard.current_notices(caller)
    :plan => switchboard.current_plan(caller)
    :help => if caller is :recruiter { protocol.recruiter_help } else { protocol.guest_help }
  }
}

fn carry_out(order: Order) -> Text {
  new_pass = passes.new_pass()
  save((state, moment) => commands.run_order(edit state, order, moment, new_pass))
}

fn act(pass: PassHash, action: Action) -> Text {
  claim before state.note_erasure() { false }

  save((state, moment) => commands.run_action(edit state, pass, action, moment))
}

// Runs `apply` on a draft of the State, and waits until its edits are on disk.
fn save(apply: pure fn(edit State, Moment) -> Text fails Refusal uses nothing) -> Text {
  database.change(
    rules.no_caller(),
    (state, tx) => apply(edit state, tx.now),
  ) catch error.Error(e) {
    Log.line("can't save a change: {e}")
    fail if e.had_no_effect() { Refusal.try_later } else { Refusal.unconfirmed }
  }
}

fn listing(rows: [Text]) -> Text { rows.map(row => "- {row}\n").join("") + "OK" }

fn refusal_line(reason: Refusal) -> Text { "ERR {reason.name} {reason.explanation}" }
