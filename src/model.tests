// Compares the certifier with a slow, plain model that's written from SPEC.md and README.md. The
// model keeps every commit in a list, has no index, and calls none of the certifier's code. It only
// sends lines and reads replies, as a replica does, so main.tests can try the whole server with it.
import random
import tasks
import ./protocol
import ./state { State }
import ./transaction { Origin }

// These are in byte order. Some differ only in case, and some look like a clause's name.
const keys: List<Text> = ["A", "DATA", "READ", "a", "aa", "ab", "b", "ba", "c", "z", "É", "é"]

data Submission {
  replica: Text,
  id: Int,
  snapshot: Int,
  reads: List<Text>,
  ranges: List<(Text, Text)>,  // A `*` is an open end.
  writes: List<Text>,
  payload: Text?,
}

// Time passes in ticks. They're long, so the time that a scene's requests take makes no difference.
const tick = 30s

data Booking { replica: Text, id: Int, ticks: Int, keys: List<Text>, ranges: List<(Text, Text)> }

data Held { booking: Booking, position: Int, until: Int }

type Model {
  log: List<Submission> = [],
  lines: List<Text> = [],  // each commit, as it should be fetched
  floor: Int = 0,
  members: Map<Text, Int> = Map(),
  verdicts: Map<(Text, Int), Text> = Map(),
  forgotten: Map<Text, Int> = Map(),
  held: List<Held> = [],  // the reservations that haven't ended
  time: Int = 0,
}

fn is_in(ranges: [(Text, Text)], key: Str) -> Bool {
  ranges.any(((start, end)) => (start == "*" or start <= key) and (end == "*" or key < end))
}

fn Submission.has_read(self, key: Str) -> Bool { @reads.has(key) or is_in(@ranges, key) }

fn Booking.has(self, key: Str) -> Bool { @keys.has(key) or is_in(@ranges, key) }

// Returns those that it has, of the keys that are used here and one from each gap around them.
fn Booking.sample_keys(self) -> List<Text> {
  (keys + [Text("!")] + keys.map(key => "{key}!")).filter(key => @has(key))
}

fn Held.is_for(self, replica: Str, id: Int) -> Bool {
  @booking.replica == replica and @booking.id == id
}

fn Held.blocked_line(self) -> Text { "BLOCKED {@booking.replica} {@booking.id}" }

fn one_of(right: [Text], reply: Str) -> Text { right[right.find_where(it => it == reply) else 0] }

// There are several right verdicts if there are several conflicts.
fn Model.right_verdicts(self, submission: Submission) -> List<Text> {
  if submission.snapshot < @floor { return ["REFUSED too_old {@floor}"] }
  if submission.snapshot > @log.size { return ["REFUSED too_new {@log.size}"] }

  var conflicts = List<Text>()
  for at in submission.snapshot..@log.size {
    rival = @log[at]
    for key in rival.writes {
      if submission.has_read(key) {
        conflicts.push("CONFLICT {at + 1} {rival.replica} {rival.id} {key}")
      }
    }
  }

  if conflicts.is_empty() { ["COMMITTED {@log.size + 1}"] } else { conflicts }
}

fn Model.commit(edit self, submission: Submission) {
  last_rival = @log.find_last_where(commit => commit.writes.any(key => submission.writes.has(key)))
  after = max(last_rival.map(at => at + 1) else 0, @floor)
  var line = "{@log.size + 1} {submission.replica} {submission.id} AFTER {after}"
  for key in keys {
    if submission.writes.has(key) { line.add(" WRITE {key}") }
  }

  if submission.payload is some(payload) { line.add(" DATA {payload}") }
  @lines.push(line)
  @log.push(submission)
}

// The methods below return the reply that the request should get.

// These two need the real reply too, to learn which conflict or reservation was named.
fn Model.submit(edit self, submission: Submission, reply: Str) -> Text {
  if @has_forgotten(submission.replica, submission.id) { return "ERR forgotten" }
  name = (submission.replica, submission.id)
  if @verdicts.get(name) is some(first_verdict) { return first_verdict }
  if not @members.has(submission.replica) { return "ERR not_joined" }

  verdict = one_of(@right_verdicts(submission), reply)
  if verdict.starts_with("COMMITTED") {
    blockers = @held.filter(it => {
      not it.is_for(submission.replica, submission.id)
        and submission.writes.any(key => it.booking.has(key))
    })

    if not blockers.is_empty() { return one_of(blockers.map(it => it.blocked_line()), reply) }
    @commit(submission)
  }

  @verdicts[name] = verdict
  _ = @release(submission.replica, submission.id)
  verdict
}

fn Model.reserve(edit self, booking: Booking, reply: Str) -> Text {
  if @has_forgotten(booking.replica, booking.id) { return "ERR forgotten" }
  if @verdicts.has((booking.replica, booking.id)) { return "ERR id_reused" }
  wanted = booking.sample_keys()
  if @held.first_where(it => it.is_for(booking.replica, booking.id)) is some(own) {
    if own.booking.sample_keys() != wanted { return "ERR id_reused" }
    return "RESERVED {own.position}"
  }

  if not @members.has(booking.replica) { return "ERR not_joined" }
  blockers = @held.filter(it => wanted.any(key => it.booking.has(key)))
  if not blockers.is_empty() { return one_of(blockers.map(it => it.blocked_line()), reply) }
  @held.push(Held { booking, position: @log.size, until: @time + booking.ticks })
  "RESERVED {@log.size}"
}

// `added` has the keys to add. Its ticks are ignored.
fn Model.extend(edit self, added: Booking, reply: Str) -> Text {
  at = @held.find_where(it => it.is_for(added.replica, added.id)) else return "ERR not_reserved"
  wanted = added.sample_keys()
  blockers = @held.filter(it => {
    not it.is_for(added.replica, added.id) and wanted.any(key => it.booking.has(key))
  })

  if not blockers.is_empty() { return one_of(blockers.map(it => it.blocked_line()), reply) }
  last_write = @log.find_last_where(commit => commit.writes.any(key => added.has(key)))
  edit own = @held[at]
  own.booking.keys += added.keys
  own.booking.ranges += added.ranges
  if last_write is some(index) and index >= @floor { own.position = max(own.position, index + 1) }
  "RESERVED {own.position}"
}

fn Model.release(edit self, replica: Str, id: Int) -> Text {
  @held.retain(it => not it.is_for(replica, id))
  "OK"
}

fn Model.has_forgotten(self, replica: Str, id: Int) -> Bool {
  id <= (@forgotten.get(replica) else 0)
}

fn Model.forget(edit self, replica: Str, through: Int) -> Text {
  @forgotten[replica] = max(@forgotten.get(replica) else 0, through)
  @held.retain(it => it.booking.replica != replica or it.booking.id > through)
  "OK"
}

fn Model.join(edit self, replica: Str, position: Int) -> Text {
  if position < @floor { return "ERR too_old" }
  if position > @log.size { return "ERR too_new" }
  @members[replica] = position
  @trim()
  "OK"
}

fn Model.acknowledge(edit self, replica: Str, position: Int) -> Text {
  current = @members.get(replica) else return "ERR not_joined"
  @join(replica, max(current, position))
}

fn Model.leave(edit self, replica: Str) -> Text {
  @members.swap_remove(replica)
  @held.retain(it => it.booking.replica != replica)
  @trim()
  "OK"
}

fn Model.trim(edit self) { @floor = @members.values().min() else @floor }

fn Model.fetch(self, position: Int) -> Text {
  if position < @floor { return "ERR too_old" }
  if position > @log.size { return "ERR too_new" }
  var reply = "COMMITS {@log.size - position} {@log.size}"
  for line in @lines[position..] { reply.add("\n{line}") }

  reply
}

fn Model.status(self) -> Text {
  var reply = "STATUS {@members.size} {@floor} {@log.size}"
  for name in @members.keys().sorted() { reply.add("\n{name} {@members[name]}") }

  reply
}

fn Model.pass_tick(edit self) {
  time = @time + 1
  @time = time
  @held.retain(it => it.until > time)
}

// ## Choosing requests

pub type Run {
  replicas: List<Text>,
  model: Model = Model {},
  sent: List<Submission> = [],
  booked: List<Booking> = [],
  rng: random.Rng,
}

pub fn Run.new(take replicas: List<Text>, seed: u32) -> Run {
  Run { replicas, rng: random.new(seed) }
}

fn Run.pick(edit self, choices: [Text]) -> Text { choices[@rng.below(choices.size)] }

fn Run.pick_keys(edit self) -> List<Text> { List.filled_by(@rng.below(4), _ => @pick(keys)) }

fn Run.pick_range(edit self) -> (Text, Text) {
  bounds = [Text("*")] + keys + [Text("*")]
  start = @rng.below(bounds.size - 1)
  (bounds[start], bounds[min(start + 1 + @rng.below(4), bounds.size - 1)])
}

// It's usually near the head, and now and then just past it.
fn Run.pick_position(edit self) -> Int { max(@model.log.size + 1 - @rng.below(8), 0) }

// Each replica counts from 1, so that they use the same ids.
fn Run.next_id(self, replica: Str) -> Int { @sent.count(it => it.replica == replica) + 1 }

fn Run.pick_id(edit self, replica: Str) -> Int { max(@next_id(replica) - 1 + @rng.below(4), 1) }

fn Run.pick_submission(edit self, replica: Str) -> Submission {
  Submission {
    replica,
    id: @next_id(replica),
    snapshot: @pick_position(),
    reads: @pick_keys(),
    ranges: List.filled_by(@rng.below(4), _ => @pick_range()),
    writes: @pick_keys(),
    payload: if @rng.below(2) == 0 { none } else { @pick(keys) },
  }
}

fn Run.pick_booking(edit self, replica: Str) -> Booking {
  ranges = List.filled_by(@rng.below(3), _ => @pick_range())
  listed = List.filled_by(@rng.below(2) + if ranges.is_empty() { 1 } else { 0 }, _ => @pick(keys))
  Booking { replica, id: @pick_id(replica), ticks: 1 + @rng.below(2), keys: listed, ranges }
}

// The clauses come in a new order each time.
fn Run.line_for(edit self, submission: Submission) -> Text {
  var clauses = submission.reads.map(key => " READ {key}")
    + submission.ranges.map(((start, end)) => " RANGE {start} {end}")
    + submission.writes.map(key => " WRITE {key}")
  @rng.shuffle(edit clauses)
  if submission.payload is some(payload) { clauses.push(" DATA {payload}") }
  "CERTIFY {submission.id} {submission.snapshot}{clauses.join("")}"
}

// ## Taking a step in both

// Sends one request by `ask`, which is given a replica and a line, and returns the reply. Or else
// it lets time pass by `wait`.
pub fn Run.step(edit self, ask: fn(Str, Str) -> Text, wait: fn(Duration)) {
  replica = @pick(@replicas)
  position = @pick_position()
  match @rng.below(35) {
    0..=9 => {
      submission = @pick_submission(replica)
      @sent.push(submission)
      @submit(submission, ask)
    }
    10..=11 => if not @sent.is_empty() { @submit(@sent[@rng.below(@sent.size)], ask) }
    12..=14 => expect ask(replica, "JOIN {position}") == @model.join(replica, position)
    15..=16 => expect ask(replica, "ACK {position}") == @model.acknowledge(replica, position)
    17 => expect ask(replica, "LEAVE") == @model.leave(replica)
    18 => {
      id = 1 + @rng.below(@next_id(replica))
      expect ask(replica, "FORGET {id}") == @model.forget(replica, id)
    }
    19..=23 => {
      booking = @pick_booking(replica)
      @booked.push(booking)
      @reserve(booking, ask)
    }
    24..=25 => if @rng.choice(@booked.last_items(3)) is some(earlier) {
      @reserve(Booking { ..earlier, ticks: 1 + @rng.below(2) }, ask)
    }
    26 => {
      id = @pick_id(replica)
      expect ask(replica, "RELEASE {id}") == @model.release(replica, id)
    }
    27 => @finish_slow_job(ask)
    28 => {
      wait(tick)
      @model.pass_tick()
    }
    29 => @extend(@pick_booking(replica), ask)
    30..=32 => if @rng.choice(@model.held)?.booking is some(own) {
      @extend(Booking { ..@pick_booking(own.replica), id: own.id }, ask)
    }
    33 => if @rng.choice(@model.held)?.booking is some(own) {
      @reserve(own, ask)
      @finish_slow_job(ask)
    }
    else => expect ask(replica, "FETCH {position}") == @model.fetch(position)
  }
}

fn Run.submit(edit self, submission: Submission, ask: fn(Str, Str) -> Text) {
  reply = ask(submission.replica, @line_for(submission))
  expect reply == @model.submit(submission, reply)
}

fn Run.clauses_for(edit self, booking: Booking) -> Text {
  var clauses = booking.keys.map(key => " KEY {key}")
    + booking.ranges.map(((start, end)) => " RANGE {start} {end}")
  @rng.shuffle(edit clauses)
  clauses.join("")
}

fn Run.reserve(edit self, booking: Booking, ask: fn(Str, Str) -> Text) {
  ms = tick.ms() * booking.ticks
  reply = ask(booking.replica, "RESERVE {booking.id} {ms}{@clauses_for(booking)}")
  expect reply == @model.reserve(booking, reply)
}

fn Run.extend(edit self, added: Booking, ask: fn(Str, Str) -> Text) {
  reply = ask(added.replica, "EXTEND {added.id}{@clauses_for(added)}")
  expect reply == @model.extend(added, reply)
}

// A transaction that keeps to its reservation has to commit, whatever the model's rules say.
fn Run.finish_slow_job(edit self, ask: fn(Str, Str) -> Text) {
  Held { booking, position, .. } = @model.held.first_where(it => {
    it.booking.id == @next_id(it.booking.replica) and it.position >= @model.floor
  }) else return

  submission = Submission {
    replica: booking.replica,
    id: booking.id,
    snapshot: position,
    reads: booking.keys,
    ranges: booking.ranges,
    writes: keys.filter(key => booking.has(key)),
    payload: none,
  }

  head = @model.log.size
  @sent.push(submission)
  @submit(submission, ask)
  expect @model.log.size == head + 1
}

// Compares the members and the retained commits.
pub fn Run.check_history(edit self, ask: fn(Str, Str) -> Text) {
  expect ask(@pick(@replicas), "STATUS") == @model.status()
  fetched = ask(@pick(@replicas), "FETCH {@model.floor}")
  expect fetched == @model.fetch(@model.floor)
  @check_replay(fetched.lines()[1..].map(read_commit))
}

data Fetched { number: Int, after: Int, writes: List<Text> }

fn read_commit(line: Str) -> Fetched {
  words = line.split(' ').list()
  Fetched {
    number: words[0].to_int() else panic("a commit begins with its number"),
    after: words[4].to_int() else panic("a number follows AFTER"),
    writes: words[5..].chunks(2).filter(it => it[0] == "WRITE").map(it => Text(it[1])),
  }
}

// Applies the commits in a random order that their hints allow, as a replica might.
fn Run.check_replay(edit self, take waiting: List<Fetched>) {
  var data = Map<Text, Int>()
  while waiting.first()?.number is some(first) {
    at = @rng.below(waiting.size)
    if waiting[at].after >= first { continue }
    commit = waiting.remove(at)
    for key in commit.writes { data[key] = commit.number }
  }

  var in_order = Map<Text, Int>()
  for at in @model.floor..@model.log.size {
    for key in @model.log[at].writes { in_order[key] = at + 1 }
  }

  expect data == in_order
}

// ## Without a server

// This is far quicker than a scene, and the test can stop a sweep partway.
fn answer(edit state: State, replica: Str, line: Str) -> Text {
  {
    match protocol.parse(line) {
      :certify(id, transaction) => return protocol.certify_reply(
        state.certify(Origin { replica, id }, transaction, Clock.now())
      )
      :reserve(id, wanted) => loop {
        :answered(outcome) =
          state.reserve(Origin { replica, id }, wanted, Clock.now()) else continue
        return protocol.reserve_reply(outcome)
      }
      :extend(id, added) => loop {
        :answered(outcome) = state.extend(Origin { replica, id }, added, Clock.now()) else continue
        return protocol.reserve_reply(outcome)
      }
      :release(id) => state.release(Origin { replica, id })
      :fetch(after, _) => return protocol.page_reply(state.history.page_after(after))
      :status => return protocol.status_reply(state)
      :forget(through) => state.forget(replica, through)
      :join(position) => state.join(replica, position)
      :acknowledge(position) => state.acknowledge(replica, position)
      :leave => state.leave(replica)
    }
  } catch rejection {
    return "ERR {rejection.name}"
  }

  "OK"
}

test "the certifier agrees with the model, and its hints keep replicas the same" (seed: u32) {
  var run = Run(["east", "eastern", "west"], seed), state = State()
  for _ in 0..210 {
    run.step((replica, line) => answer(edit state, replica, line), time => _ = tasks.sleep(time))
    if run.rng.below(10) == 0 { state.sweep(1 + run.rng.below(3), Clock.now()) }
    run.check_history((replica, line) => answer(edit state, replica, line))
  }
}
