// Compares the certifier with a slow, plain model that's written from SPEC.md and README.md. The
// model keeps every commit in a list, has no index, and calls none of the certifier's code.
import random
import ./history { Verdict }
import ./key { Key, KeyRange }
import ./state { State }
import ./transaction { Origin, Position, Transaction, TransactionId }

const replicas: List<Text> = ["east", "eastern", "west"]
const keys: List<Text> = ["a", "aa", "ab", "b", "ba", "c", "d", "e", "f", "z", "é"]

data Submission {
  replica: Text,
  id: Int,
  snapshot: Int,
  reads: List<Text>,
  ranges: List<(Text, Text)>,  // An empty text is an open end.
  writes: List<Text>,
}

type Model {
  log: List<Submission> = [],
  floor: Int = 0,
  members: Map<Text, Int> = Map(),
  verdicts: Map<(Text, Int), Verdict> = Map(),
  forgotten: Map<Text, Int> = Map(),
}

fn Submission.has_read(self, key: Str) -> Bool {
  @reads.has(key) or @ranges.any(((start, end)) => start <= key and (end == "" or key < end))
}

// Any conflict will do, so this checks a verdict instead of choosing one.
fn Model.is_right(self, submission: Submission, verdict: Verdict) -> Bool {
  if submission.snapshot < @floor { return verdict is :too_old(floor) and floor == @floor }
  if submission.snapshot > @log.size { return verdict is :too_new(head) and head == @log.size }

  since = @log[submission.snapshot..]
  if not since.any(commit => commit.writes.any(key => submission.has_read(key))) {
    return verdict is :committed(number) and number == @log.size + 1
  }

  :conflict(conflict) = verdict else return false
  rival = @log[conflict.number - 1]
  conflict.number > submission.snapshot
    and (conflict.origin.replica, Int(conflict.origin.id)) == (rival.replica, rival.id)
    and rival.writes.has(conflict.key)
    and submission.has_read(conflict.key)
}

fn Model.trim(edit self) { @floor = @members.values().min() else @floor }

// ## Taking a step in both

type Run { state: State, model: Model = Model {}, sent: List<Submission> = [], rng: random.Rng }

fn certify(edit state: State, submission: Submission) -> Verdict {
  ranges = submission.ranges.map(((start, end)) => KeyRange { start, end: Key.of(end) })
  state.certify(
    Origin { replica: submission.replica, id: TransactionId(submission.id) },
    Transaction(
      Position(submission.snapshot),
      submission.reads.map(key => Key(key)),
      ranges,
      submission.writes.map(key => Key(key)),
    ),
  )
}

fn Run.submit(edit self, submission: Submission) {
  name = (submission.replica, submission.id)
  if submission.id <= (@model.forgotten.get(submission.replica) else 0) {
    expect certify(edit @state, submission) fails :forgotten
  } else if @model.verdicts.get(name) is some(first_verdict) {
    expect certify(edit @state, submission) == first_verdict
  } else if not @model.members.has(submission.replica) {
    expect certify(edit @state, submission) fails :not_joined
  } else {
    verdict = certify(edit @state, submission)
    expect @model.is_right(submission, verdict)
    if verdict is :committed(_) { @model.log.push(submission) }
    @model.verdicts[name] = verdict
  }
}

fn Run.join(edit self, replica: Str, position: Position) {
  if position < @model.floor {
    expect @state.join(replica, position) fails :too_old
  } else if position > @model.log.size {
    expect @state.join(replica, position) fails :too_new
  } else {
    @state.join(replica, position)
    @model.members[replica] = position
    @model.trim()
  }
}

fn Run.acknowledge(edit self, replica: Str, position: Position) {
  if not @model.members.has(replica) {
    expect @state.acknowledge(replica, position) fails :not_joined
  } else if position > @model.log.size {
    expect @state.acknowledge(replica, position) fails :too_new
  } else {
    @state.acknowledge(replica, position)
    @model.members[replica] = max(@model.members[replica], position)
    @model.trim()
  }
}

fn Run.leave(edit self, replica: Str) {
  @state.leave(replica)
  @model.members.swap_remove(replica)
  @model.trim()
}

fn Run.forget(edit self, replica: Str, through: TransactionId) {
  @state.forget(replica, through)
  @model.forgotten[replica] = max(@model.forgotten.get(replica) else 0, through)
}

// ## Choosing steps

fn Run.pick(edit self, choices: [Text]) -> Text { choices[@rng.below(choices.size)] }

fn Run.pick_keys(edit self) -> List<Text> { List.filled_by(@rng.below(4), _ => @pick(keys)) }

fn Run.pick_range(edit self) -> (Text, Text) {
  bounds = [Text("")] + keys + [Text("")]
  start = @rng.below(bounds.size - 1)
  (bounds[start], bounds[min(start + 1 + @rng.below(4), bounds.size - 1)])
}

// It's usually near the head, and now and then just past it.
fn Run.pick_position(edit self) -> Position { max(@model.log.size + 1 - @rng.below(8), 0) }

fn Run.step(edit self) {
  replica = @pick(replicas)
  match @rng.below(20) {
    0..=9 => {
      submission = Submission {
        replica,
        id: @sent.size + 1,
        snapshot: @pick_position(),
        reads: @pick_keys(),
        ranges: List.filled_by(@rng.below(4), _ => @pick_range()),
        writes: @pick_keys(),
      }

      @sent.push(submission)
      @submit(submission)
    }
    10..=11 => if not @sent.is_empty() { @submit(@sent[@rng.below(@sent.size)]) }
    12..=13 => @join(replica, @pick_position())
    14..=15 => @acknowledge(replica, @pick_position())
    16 => @leave(replica)
    17 => @forget(replica, 1 + @rng.below(@sent.size + 1))
    else => @state.sweep(1 + @rng.below(3))
  }
}

// Applies the retained commits in a random order that their hints allow, as a replica might.
fn Run.check_replay(edit self) {
  var waiting = copy @state.history.page_after(Position(@model.floor)).commits
  var data = Map<Text, Int>()
  while waiting.first() is some((first, _)) {
    at = @rng.below(waiting.size)
    if waiting[at].1.after >= first { continue }
    (number, commit) = waiting.remove(at)
    for key in commit.writes { data[key] = number }
  }

  var in_order = Map<Text, Int>()
  for at in @model.floor..@model.log.size {
    for key in @model.log[at].writes { in_order[key] = at + 1 }
  }

  expect data == in_order
}

test "the certifier agrees with the model, and its hints keep replicas the same" (seed: u32) {
  var run = Run { state: State(), rng: random.new(seed) }
  for _ in 0..120 {
    run.step()
    expect run.state.history.floor == run.model.floor
    expect run.state.history.head == run.model.log.size
    run.check_replay()
  }
}
