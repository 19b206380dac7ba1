// Compares the certifier with a slow, plain model that's written from SPEC.md and README.md. The
// model keeps every commit in a list, has no index, and calls none of the certifier's code. It only
// sends lines and reads replies, as a replica does, so main.tests can try the whole server with it.
import random
import ./protocol
import ./state { State }
import ./transaction { Origin }

// These are in byte order. Some differ only in case, and some look like a clause's name.
const keys: List<Text> = ["A", "DATA", "READ", "a", "aa", "ab", "b", "ba", "c", "z", "É", "é"]

data Submission {
  replica: Text,
  id: Int,
  snapshot: Int,
  reads: List<Text>,
  ranges: List<(Text, Text)>,  // A `*` is an open end.
  writes: List<Text>,
  payload: Text?,
}

type Model {
  log: List<Submission> = [],
  lines: List<Text> = [],  // each commit, as it should be fetched
  floor: Int = 0,
  members: Map<Text, Int> = Map(),
  verdicts: Map<(Text, Int), Text> = Map(),
  forgotten: Map<Text, Int> = Map(),
}

fn Submission.has_read(self, key: Str) -> Bool {
  @reads.has(key)
    or @ranges.any(((start, end)) => (start == "*" or start <= key) and (end == "*" or key < end))
}

// There are several right verdicts if there are several conflicts.
fn Model.right_verdicts(self, submission: Submission) -> List<Text> {
  if submission.snapshot < @floor { return ["REFUSED too_old {@floor}"] }
  if submission.snapshot > @log.size { return ["REFUSED too_new {@log.size}"] }

  var conflicts = List<Text>()
  for at in submission.snapshot..@log.size {
    rival = @log[at]
    for key in rival.writes {
      if submission.has_read(key) {
        conflicts.push("CONFLICT {at + 1} {rival.replica} {rival.id} {key}")
      }
    }
  }

  if conflicts.is_empty() { ["COMMITTED {@log.size + 1}"] } else { conflicts }
}

fn Model.commit(edit self, submission: Submission) {
  last_rival = @log.find_last_where(commit => commit.writes.any(key => submission.writes.has(key)))
  after = max(last_rival.map(at => at + 1) else 0, @floor)
  var line = "{@log.size + 1} {submission.replica} {submission.id} AFTER {after}"
  for key in keys {
    if submission.writes.has(key) { line.add(" WRITE {key}") }
  }

  if submission.payload is some(payload) { line.add(" DATA {payload}") }
  @lines.push(line)
  @log.push(submission)
}

// The methods below return the reply that the request should get.

// This one needs the real reply too, to learn which conflict was named.
fn Model.submit(edit self, submission: Submission, reply: Str) -> Text {
  if @has_forgotten(submission) { return "ERR forgotten" }
  name = (submission.replica, submission.id)
  if @verdicts.get(name) is some(first_verdict) { return first_verdict }
  if not @members.has(submission.replica) { return "ERR not_joined" }

  right = @right_verdicts(submission)
  verdict = right[right.find_where(it => it == reply) else 0]
  if verdict.starts_with("COMMITTED") { @commit(submission) }
  @verdicts[name] = verdict
  verdict
}

fn Model.has_forgotten(self, submission: Submission) -> Bool {
  submission.id <= (@forgotten.get(submission.replica) else 0)
}

fn Model.forget(edit self, replica: Str, through: Int) -> Text {
  @forgotten[replica] = max(@forgotten.get(replica) else 0, through)
  "OK"
}

fn Model.join(edit self, replica: Str, position: Int) -> Text {
  if position < @floor { return "ERR too_old" }
  if position > @log.size { return "ERR too_new" }
  @members[replica] = position
  @trim()
  "OK"
}

fn Model.acknowledge(edit self, replica: Str, position: Int) -> Text {
  current = @members.get(replica) else return "ERR not_joined"
  @join(replica, max(current, position))
}

fn Model.leave(edit self, replica: Str) -> Text {
  @members.swap_remove(replica)
  @trim()
  "OK"
}

fn Model.trim(edit self) { @floor = @members.values().min() else @floor }

fn Model.fetch(self, position: Int) -> Text {
  if position < @floor { return "ERR too_old" }
  if position > @log.size { return "ERR too_new" }
  var reply = "COMMITS {@log.size - position} {@log.size}"
  for line in @lines[position..] { reply.add("\n{line}") }

  reply
}

fn Model.status(self) -> Text {
  var reply = "STATUS {@members.size} {@floor} {@log.size}"
  for name in @members.keys().sorted() { reply.add("\n{name} {@members[name]}") }

  reply
}

// ## Choosing requests

pub type Run {
  replicas: List<Text>,
  model: Model = Model {},
  sent: List<Submission> = [],
  rng: random.Rng,
}

pub fn Run.new(take replicas: List<Text>, seed: u32) -> Run {
  Run { replicas, rng: random.new(seed) }
}

fn Run.pick(edit self, choices: [Text]) -> Text { choices[@rng.below(choices.size)] }

fn Run.pick_keys(edit self) -> List<Text> { List.filled_by(@rng.below(4), _ => @pick(keys)) }

fn Run.pick_range(edit self) -> (Text, Text) {
  bounds = [Text("*")] + keys + [Text("*")]
  start = @rng.below(bounds.size - 1)
  (bounds[start], bounds[min(start + 1 + @rng.below(4), bounds.size - 1)])
}

// It's usually near the head, and now and then just past it.
fn Run.pick_position(edit self) -> Int { max(@model.log.size + 1 - @rng.below(8), 0) }

fn Run.pick_submission(edit self, replica: Str) -> Submission {
  Submission {
    replica,
    id: @sent.count(it => it.replica == replica) + 1,  // so replicas use the same ids
    snapshot: @pick_position(),
    reads: @pick_keys(),
    ranges: List.filled_by(@rng.below(4), _ => @pick_range()),
    writes: @pick_keys(),
    payload: if @rng.below(2) == 0 { none } else { @pick(keys) },
  }
}

// The clauses come in a new order each time.
fn Run.line_for(edit self, submission: Submission) -> Text {
  var clauses = submission.reads.map(key => " READ {key}")
    + submission.ranges.map(((start, end)) => " RANGE {start} {end}")
    + submission.writes.map(key => " WRITE {key}")
  @rng.shuffle(edit clauses)
  if submission.payload is some(payload) { clauses.push(" DATA {payload}") }
  "CERTIFY {submission.id} {submission.snapshot}{clauses.join("")}"
}

// ## Taking a step in both

// Sends one request by `ask`, which is given a replica and a line, and returns the reply.
pub fn Run.step(edit self, ask: fn(Str, Str) -> Text) {
  replica = @pick(@replicas)
  position = @pick_position()
  match @rng.below(20) {
    0..=9 => {
      submission = @pick_submission(replica)
      @sent.push(submission)
      @submit(submission, ask)
    }
    10..=11 => if not @sent.is_empty() { @submit(@sent[@rng.below(@sent.size)], ask) }
    12..=14 => expect ask(replica, "JOIN {position}") == @model.join(replica, position)
    15..=16 => expect ask(replica, "ACK {position}") == @model.acknowledge(replica, position)
    17 => expect ask(replica, "LEAVE") == @model.leave(replica)
    18 => {
      id = 1 + @rng.below(@sent.count(it => it.replica == replica) + 1)
      expect ask(replica, "FORGET {id}") == @model.forget(replica, id)
    }
    else => expect ask(replica, "FETCH {position}") == @model.fetch(position)
  }
}

fn Run.submit(edit self, submission: Submission, ask: fn(Str, Str) -> Text) {
  reply = ask(submission.replica, @line_for(submission))
  expect reply == @model.submit(submission, reply)
}

// Compares the members and the retained commits.
pub fn Run.check_history(edit self, ask: fn(Str, Str) -> Text) {
  expect ask(@pick(@replicas), "STATUS") == @model.status()
  fetched = ask(@pick(@replicas), "FETCH {@model.floor}")
  expect fetched == @model.fetch(@model.floor)
  @check_replay(fetched.lines()[1..].map(read_commit))
}

data Fetched { number: Int, after: Int, writes: List<Text> }

fn read_commit(line: Str) -> Fetched {
  words = line.split(' ').list()
  Fetched {
    number: words[0].to_int() else panic("a commit begins with its number"),
    after: words[4].to_int() else panic("a number follows AFTER"),
    writes: words[5..].chunks(2).filter(it => it[0] == "WRITE").map(it => Text(it[1])),
  }
}

// Applies the commits in a random order that their hints allow, as a replica might.
fn Run.check_replay(edit self, take waiting: List<Fetched>) {
  var data = Map<Text, Int>()
  while waiting.first()?.number is some(first) {
    at = @rng.below(waiting.size)
    if waiting[at].after >= first { continue }
    commit = waiting.remove(at)
    for key in commit.writes { data[key] = commit.number }
  }

  var in_order = Map<Text, Int>()
  for at in @model.floor..@model.log.size {
    for key in @model.log[at].writes { in_order[key] = at + 1 }
  }

  expect data == in_order
}

// ## Without a server

// This is far quicker than a scene, and the test can stop a sweep partway.
fn answer(edit state: State, replica: Str, line: Str) -> Text {
  {
    match protocol.parse(line) {
      :certify(id, transaction) => return protocol.certify_reply(
        state.certify(Origin { replica, id }, transaction, Clock.now())
      )
      :reserve(id, wanted) => loop {
        outcome = state.reserve(Origin { replica, id }, wanted, Clock.now()) else continue
        return protocol.reserve_reply(outcome)
      }
      :release(id) => state.release(Origin { replica, id })
      :fetch(after, _) => return protocol.page_reply(state.history.page_after(after))
      :status => return protocol.status_reply(state)
      :forget(through) => state.forget(replica, through)
      :join(position) => state.join(replica, position)
      :acknowledge(position) => state.acknowledge(replica, position)
      :leave => state.leave(replica)
    }
  } catch rejection {
    return "ERR {rejection.name}"
  }

  "OK"
}

test "the certifier agrees with the model, and its hints keep replicas the same" (seed: u32) {
  var run = Run(["east", "eastern", "west"], seed), state = State()
  for _ in 0..120 {
    run.step((replica, line) => answer(edit state, replica, line))
    if run.rng.below(10) == 0 { state.sweep(1 + run.rng.below(3), Clock.now()) }
    run.check_history((replica, line) => answer(edit state, replica, line))
  }
}
