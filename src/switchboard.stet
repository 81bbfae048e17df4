// Who is connected, and what each has yet to be sent. None of this is saved. Only a connection's
// own task writes to its socket, so a slow client holds up nobody else.
import shared_state { SharedState, Table, Tx, Visitor }
import tasks
import ./attendance { Attendance }
import ./clock { DayClock, Time }
import ./forecast { Forecast }
import ./notices { Situation }
import ./offers { Offer, Offers, Terms }
import ./passes { PassHash }
import ./people { Name }
import ./protocol { Order }
import ./refusal { Refusal }
import ./state { database, State }
import ./turn { Snapshot }

const max_outbox_size = 1 << 20  // A client that falls further behind than this is disconnected.
const output_added = tasks.Notify.new()
const revised = tasks.Notify.new()
const caught_up = tasks.Notify.new()
const no_forecast = Forecast {}

pub type Caller = recruiter | guest(name: Name, pass: PassHash)

// If `is_last` is set, the connection ends after this text.
pub data Outbox { text: Text = "", is_last: Bool = false }

// A caller is sent each notice that wasn't among the `told`, which are those that held last time.
data Line { caller: Caller, told: Frozen<Set<Text>> = Frozen.of(Set()), outbox: Outbox = Outbox {} }

pub shared port Switchboard = SharedState<Board>

pub type Board {
  started: Moment,
  lines: Table<Int, Line> = Table(),
  lines_opened: Int = 0,
  hung_up: Map<Name, Moment> = Map(),
  forecast: Frozen<Forecast> = Frozen.of(Forecast {}),
  offers: Offers = Offers.new(),
  planned_day: Int = 0,       // the number of the day that the forecast was made for
  revision: Int = 0,          // This counts the changes that call for a new plan.
  planned_revision: Int = 0,  // the one that the dispatcher has caught up with
}

fn Board.visit_tables(edit self, edit visitor: Visitor) { @lines.visit(edit visitor) }

pub fn new() -> SharedState<Board> {
  shared_state.new(Board { started: Clock.now() }, Board.visit_tables)
}

// ## Connections

// However a connection ends, even in a panic, its Plug is dropped, and that frees its line.
pub unique type Plug { id: Int } cleanup unplug(id)

// A guest has one line, so dialing in again takes over from a connection that has gone dead.
pub fn plug_in(caller: Caller) -> Plug {
  id = shared_state.change(Switchboard, (board, tx) => {
    if caller is :guest(name, _) and board.line_of(name) is some(earlier) {
      board.end_line(edit tx, earlier, "you have dialed in somewhere else")
    }

    board.lines_opened += 1
    board.lines.put(board.lines_opened, Line { caller })
    board.lines_opened
  })

  plug = Plug { id }
  announce()
  plug
}

fn unplug(id: Int) {
  shared_state.change(Switchboard, (board, _) => {
    if board.lines.at(id).caller is :guest(name, _) { board.hung_up[name] = Clock.now() }
    board.lines.remove(id)
  })

  announce()
}

pub fn Plug.wake_key(self) -> tasks.Notify { output_added.derive(@id) }

pub fn Plug.has_output(self) -> Bool {
  shared_state.read(Switchboard, board => board.lines.at(@id).outbox.text != "")
}

// The line stays ended if it was.
pub fn Plug.take_output(self) -> Outbox {
  shared_state.change(Switchboard, (board, _) => {
    edit outbox = board.lines.at_to_edit(@id).outbox
    Outbox { text: replace(edit outbox.text, ""), is_last: outbox.is_last }
  })
}

fn Line.guest(self) -> Name? {
  if not @outbox.is_last and @caller is :guest(name, _) { name } else { none }
}

fn Board.line_of(self, name: Name) -> Int? {
  claim if result is some(id) {
    @lines.get(id)?.caller is some(:guest(found, _)) and found == name
  }

  @lines.keys().first_where(id => @lines.at(id).guest() == name)
}

fn Board.online(self) -> Set<Name> {
  Set.of(@lines.keys().filter_map(id => @lines.at(id).guest()))
}

fn Board.tell(edit self, edit tx: Tx, id: Int, text: Str) {
  // It's queued for that line alone, unless the line is ending.
  claim @lines.get(id) is some(line)
    and old @lines.get(id) is some(was)
    and identical(line, Line { ..was, outbox: line.outbox })
    and (line.outbox.is_last or line.outbox.text == was.outbox.text + "* {text}\n")
  claim every other: Int {
    other == id or identical(@lines.get(other), old @lines.get(other))
  }

  edit outbox = @lines.at_to_edit(id).outbox
  if outbox.is_last { return }
  outbox.is_last = outbox.text.size + text.size > max_outbox_size
  outbox.text.add(if outbox.is_last { "* BYE you fell too far behind\n" } else { "* {text}\n" })
  tx.wake_all(output_added.derive(id))
}

fn Board.end_line(edit self, edit tx: Tx, id: Int, reason: Str) {
  @tell(edit tx, id, "BYE {reason}")
  @lines.at_to_edit(id).outbox.is_last = true
}

// ## Notices

// Tells everyone what's new for them, and asks for a new plan. Call it after anything changes.
pub fn announce() {
  state = database.state()
  shared_state.change(Switchboard, (board, tx) => {
    board.announce(edit tx, state, Clock.now())
    board.revision += 1
    tx.wake_all(revised)
  })
}

// Has `carry_out` save one of the recruiter's orders, and announces that. Returns its reply.
pub fn announce_order(order: Order, carry_out: fn() -> Text fails Refusal) -> Text {
  if order is :ask_to_stay(name, _) { return announce_ask(name, carry_out) }

  reply = carry_out()
  announce()
  reply
}

// An ask differs from other changes in two ways.
// - It's news even if it reads the same as the ask that it replaces, so everyone counts as not yet
//   told of that one. The old one is looked up before the save, since anything may announce the new
//   one after it, and that mustn't be sent twice.
// - It calls for no new plan, since a search at another time could come out differently.
fn announce_ask(name: Name, save_ask: fn() -> Text fails Refusal) -> Text {
  replaced = current_ask(name)
  reply = save_ask()
  state = database.state()
  shared_state.change(Switchboard, (board, tx) => {
    if replaced is some(notice) { board.mark_untold(notice) }
    board.announce(edit tx, state, Clock.now())
  })

  reply
}

fn current_ask(name: Name) -> Text? {
  state = database.state()
  moment = Clock.now()
  shared_state.read(
    Switchboard,
    board => board.situation_for(:recruiter, state, moment)?.ask_of(name),
  )
}

fn Board.mark_untold(edit self, notice: Text) {
  for id in @lines.keys_where((_, line) => line.told.has(notice)) {
    @lines.at_to_edit(id).told.edit_value(told => { _ = told.swap_remove(notice) })
  }
}

// All the notices that hold for a caller now.
pub fn current_notices(caller: Caller) -> List<Text> {
  state = database.state()
  moment = Clock.now()
  shared_state.read(Switchboard, board => board.notices_for(caller, state, moment))
}

pub fn current_plan(caller: Caller) -> List<Text> {
  state = database.state()
  moment = Clock.now()
  shared_state.read(Switchboard, board => board.plan_for(caller, state, moment))
}

fn Board.announce(edit self, edit tx: Tx, state: State, moment: Moment) {
  claim every id in old @lines.keys() { Board.bring_up_to_date(id: id) called }
  claim before Board.bring_up_to_date(board, _, _, _, _) {
    identical(board.forecast, old @forecast) and board.planned_day == old @planned_day
  }

  ids = @lines.keys()
  if state.day is none { @hung_up.clear() }
  for id in @lines.keys_where((_, line) => not is_valid(line.caller, state)) {
    @end_line(edit tx, id, "your pass is no longer valid")
  }

  for id in ids { @bring_up_to_date(edit tx, id, state, moment) }
}

fn Board.bring_up_to_date(edit self, edit tx: Tx, id: Int, state: State, moment: Moment) {
  // The line is sent each of its own notices that's new, and nothing else is sent to anyone.
  spec was = old @lines.at(id)
  spec current = old @notices_for(was.caller, state, moment)
  claim every notice in current {
    was.told.has(notice) or Board.tell(id: id, text: notice) called
  }

  claim before Board.tell(_, _, receiver, text) { receiver == id and current.has(text) }

  // A notice that has lapsed is forgotten, so it's sent again if it comes back.
  claim every notice: Text { @lines.at(id).told.has(notice) == current.has(notice) }

  notices = @notices_for(@lines.at(id).caller, state, moment)
  told = replace(edit @lines.at_to_edit(id).told, Frozen.of(Set.of(notices)))
  for notice in notices {
    invariant @lines.get(id) is some(line) and identical(line.told.value, Set.of(notices))

    if not told.has(notice) { @tell(edit tx, id, notice) }
  }
}

fn Board.notices_for(self, caller: Caller, state: State, moment: Moment) -> List<Text> {
  claim if state.day is some(day) and is_valid(caller, state) {
    now = day.clock.time_at(moment)
    whole = Situation { day, online: @online(), forecast: @forecast_for(state.day_number), now }
    result == if caller is :guest(name, _) { whole.for_guest(name) } else { whole.for_recruiter() }
  } else {
    result.is_empty()
  }

  situation = @situation_for(caller, state, moment) else return []
  match caller {
    :recruiter => situation.for_recruiter()
    :guest(name, _) => situation.for_guest(name)
  }
}

fn Board.plan_for(self, caller: Caller, state: State, moment: Moment) -> List<Text> {
  claim if caller is :guest(name, _) {
    if @situation_for(caller, state, moment) is some(whole) {
      result == whole.plan(name)
    } else {
      result.is_empty()
    }
  }

  guest: Name? = if caller is :guest(name, _) { name } else { none }
  @situation_for(caller, state, moment)?.plan(guest) else []
}

fn Board.situation_for(self, caller: Caller, state: State, moment: Moment) -> Situation? {
  // **Old plans.** Nobody is shown any of a plan that was made for another day.
  claim if result is some(shown) {
    identical(
      shown.forecast,
      if @planned_day == state.day_number { @forecast.value } else { Forecast {} },
    )
  }

  day = try state.day
  if not is_valid(caller, state) { return none }
  forecast = @forecast_for(state.day_number)
  Situation { day, online: @online(), forecast, now: day.clock.time_at(moment) }
}

// A day can be closed, and the next begun, while a plan is being made.
fn Board.forecast_for(self, day_number: Int) -> read Forecast {
  if @planned_day == day_number { @forecast.value } else { no_forecast }
}

fn is_valid(caller: Caller, state: State) -> Bool {
  claim if caller is :guest(name, pass) { result == (state.holder_of(pass) == name) }

  match caller {
    :recruiter => true
    :guest(name, pass) => state.holder_of(pass) == name
  }
}

// ## Speech

// The speaker names the receiver, so that a late remark can't reach their next partner.
pub fn say(pass: PassHash, receiver: Name, words: Str) {
  state = database.state()
  shared_state.change(Switchboard, (board, tx) => {
    board.say(edit tx, state, pass, receiver, words, Clock.now())
  })
}

fn Board.say(
  edit self,
  edit tx: Tx,
  state: State,
  pass: PassHash,
  receiver: Name,
  words: Str,
  moment: Moment,
) {
  // **Speech.** Only the partner's line is sent anything, and only if their pass is still good.
  claim before Board.tell(_, _, id, _) {
    state.holder_of(pass) is some(speaker)
      and state.day is some(day)
      and day.are_talking(speaker, receiver)
      and old @lines.get(id) is some(line)
      and line.caller is :guest(name, their_pass)
      and name == receiver
      and state.holder_of(their_pass) == receiver
  }

  // Naming anyone but the partner gets one answer, whether they're listed, online or neither.
  claim if state.holder_of(pass) is some(speaker) and state.day is some(day) {
    (fails Refusal.no_conversation) == not day.are_talking(speaker, receiver)
  }

  claim if succeeds {
    state.holder_of(pass) is some(speaker) and Board.tell(text: "FROM {speaker} {words}") called
  }

  speaker = state.holder_of(pass) else fail Refusal.denied
  if state.day?.are_talking(speaker, receiver) != true { fail Refusal.no_conversation }

  id = @line_of(receiver) else fail Refusal.not_heard
  if not is_valid(@lines.at(id).caller, state) { fail Refusal.not_heard }

  // Half of the outbox is kept for notices, so that speech alone can't overflow it.
  if @lines.at(id).outbox.text.size > max_outbox_size / 2 { fail Refusal.not_heard }

  // The conversation may have been saved but not yet announced.
  @bring_up_to_date(edit tx, id, state, moment)
  @tell(edit tx, id, "FROM {speaker} {words}")
}

// ## For the dispatcher

pub fn revision() -> Int { shared_state.read(Switchboard, board => board.revision) }

pub fn wait_for_change(since: Int, timeout: Duration) {
  _ = revised.wait_until(timeout, () => revision() != since)
}

pub fn catch_up_to(planned: Int) {
  shared_state.change(Switchboard, (board, tx) => {
    board.planned_revision = planned
    tx.wake_all(caught_up)
  })
}

pub fn online() -> Set<Name> { shared_state.read(Switchboard, board => board.online()) }

// The advisor takes these too. It's none if there's no day.
pub fn snapshot() -> Snapshot? {
  state = database.state()
  day = try state.day
  now = day.clock.time_at(Clock.now())
  shared_state.read(Switchboard, board => Snapshot {
    day,
    day_number: state.day_number,
    attendance: board.attendance(day.clock),
    now,
    plan: board.forecast_for(state.day_number).bookings,
    offers: board.offers,
  })
}

fn Board.attendance(self, day_clock: DayClock) -> Attendance {
  Attendance {
    online: @online(),
    hung_up: Map.of(@hung_up.keys(), name => (name, day_clock.time_at(@hung_up[name]))),
    relay_started: day_clock.time_at(@started),
  }
}

pub fn advance_offers(terms: Terms, now: Time) {
  shared_state.change(Switchboard, (board, _) => board.offers.advance(terms, now))
}

// Tells everyone what's new for them, now that there's a new plan.
pub fn publish(latest: Forecast, day_number: Int) {
  claim Board.announce called
  claim before Board.announce(board, _, _, _) {
    identical(board.forecast.value, latest) and board.planned_day == day_number
  }

  state = database.state()
  shared_state.change(Switchboard, (board, tx) => {
    board.forecast = Frozen.of(latest)
    board.planned_day = day_number
    board.announce(edit tx, state, Clock.now())
  })
}

// ## For the advisor

// Waits for a plan that knows of every change so far.
pub fn wait_for_plan(timeout: Duration) {
  wanted = revision()
  _ = caught_up.wait_until(timeout, () => {
    shared_state.read(Switchboard, board => board.planned_revision >= wanted)
  })
}

pub fn keep_offer(offer: Offer) {
  shared_state.change(Switchboard, (board, _) => board.offers.add(offer))
}
