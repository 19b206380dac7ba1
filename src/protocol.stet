// Parses requests and writes replies. README.md describes the protocol.
import ./grammar
import ./history { Conflict, Page, Verdict }
import ./key { is_covered, Key, KeyRange, KeySet, range_of }
import ./rejection { Rejection }
import ./reservations { ReserveAnswer, Wanted }
import ./state { CertifyAnswer, State }
import ./transaction { Origin, Position, Transaction, TransactionId }

const no_bound = "*"
const max_wait_ms = 60_000
const max_reservation_ms = 60_000

pub type Request =
  | certify(id: TransactionId, transaction: Transaction)
  | reserve(id: TransactionId, wanted: Wanted)
  | extend(id: TransactionId, keys: KeySet)
  | release(id: TransactionId)
  | forget(through: TransactionId)
  | fetch(after: Position, wait: Duration)
  | join(Position)
  | acknowledge(Position)
  | leave
  | status

// ## Requests

// Returns the token from the line that a connection has to begin with.
pub fn parse_hello(line: [u8]) -> Str? { (try line.utf8()).strip_prefix("HELLO ") }

// This looks only at the first word, so it's cheap however long the line is.
pub fn has_clauses(line: [u8]) -> Bool {
  claim result == grammar.has_clauses(line)

  line.cut(' ').0 is "CERTIFY" | "RESERVE" | "EXTEND"
}

pub fn parse(line: [u8]) -> Request {
  claim succeeds == grammar.is_request(line)
  claim if succeeds { grammar.asks(line, result) }

  text = line.utf8() else fail Rejection.unknown

  // Words are split at single spaces, so that an empty key is refused and not skipped.
  words = text.split(' ').list()
  match words[..] {
    ["CERTIFY", id, snapshot, ..] =>
      :certify(parse_id(id), parse_transaction(parse_position(snapshot), words[3..]))
    ["RESERVE", id, ms, _, ..] => :reserve(parse_id(id), parse_wanted(ms, words[3..]))
    ["EXTEND", id, _, ..] => :extend(parse_id(id), parse_keys(words[2..]))
    ["RELEASE", id] => :release(parse_id(id))
    ["FORGET", through] => :forget(parse_id(through))
    ["FETCH", after] => :fetch(parse_position(after), 0s)
    ["FETCH", after, "WAIT", ms] => :fetch(parse_position(after), parse_wait(ms))
    ["JOIN", position] => :join(parse_position(position))
    ["ACK", position] => :acknowledge(parse_position(position))
    ["LEAVE"] => :leave
    ["STATUS"] => :status
    ["CERTIFY" | "RESERVE" | "EXTEND" | "RELEASE" | "FORGET" | "FETCH", ..] => fail Rejection.bad
    ["JOIN" | "ACK" | "LEAVE" | "STATUS", ..] => fail Rejection.bad
    else => fail Rejection.unknown
  }
}

fn parse_transaction(snapshot: Position, clauses: [Str]) -> Transaction {
  claim if grammar.are_clauses(clauses) { succeeds } else { fails :bad }
  claim if succeeds {
    result.snapshot == snapshot and grammar.describe(clauses, result)
  }

  var reads = List<Key>(), ranges = List<KeyRange>(), writes = List<Key>()
  var payload: Text? = none, rest = clauses
  while not rest.is_empty() {
    invariant grammar.are_clauses(clauses) == grammar.are_clauses(rest)
    invariant grammar.payload(clauses)
      == if rest.is_empty() { payload } else { grammar.payload(rest) }
    invariant rest.is_empty() or payload is none
    invariant every key: Key {
      grammar.reads(clauses, key)
        == (reads.has(key) or is_covered(ranges, key) or grammar.reads(rest, key))
    }

    invariant every key: Key {
      grammar.writes(clauses, key) == (writes.has(key) or grammar.writes(rest, key))
    }

    match rest {
      ["READ", key, ..] => {
        reads.push(parse_key(key))
        rest = rest[2..]
      }
      ["RANGE", start, end, ..] => {
        ranges.push(parse_range(start, end))
        rest = rest[3..]
      }
      ["WRITE", key, ..] => {
        writes.push(parse_key(key))
        rest = rest[2..]
      }
      ["DATA", word] if is_word(word) => {
        payload = word
        rest = rest[2..]
      }
      else => fail Rejection.bad
    }
  }

  Transaction(snapshot, reads, ranges, writes, payload)
}

fn parse_wanted(ms_word: Str, clauses: [Str]) -> Wanted {
  claim if grammar.is_lifetime(ms_word) and grammar.are_reserving_clauses(clauses) {
    succeeds
  } else {
    fails :bad
  }

  claim if succeeds { grammar.describe_wanted(ms_word, clauses, result) }

  ms = parse_number(ms_word)
  if not (1 <= ms <= max_reservation_ms) { fail Rejection.bad }
  Wanted { keys: parse_keys(clauses), duration: Duration.from_ms(ms) }
}

fn parse_keys(clauses: [Str]) -> KeySet {
  claim if grammar.are_reserving_clauses(clauses) { succeeds } else { fails :bad }
  claim if succeeds { grammar.describe_keys(clauses, result) }

  var ranges = List<KeyRange>(), rest = clauses
  while not rest.is_empty() {
    invariant every key: Key {
      grammar.reserves(clauses, key) == (is_covered(ranges, key) or grammar.reserves(rest, key))
    }

    match rest {
      ["KEY", key, ..] => {
        ranges.push(range_of(parse_key(key)))
        rest = rest[2..]
      }
      ["RANGE", start, end, ..] => {
        ranges.push(parse_range(start, end))
        rest = rest[3..]
      }
      else => fail Rejection.bad
    }
  }

  KeySet(ranges)
}

fn parse_number(word: Str) -> Int { word.parse_digits(10) else fail Rejection.bad }

fn parse_position(word: Str) -> Position { Position.of(parse_number(word)) else fail Rejection.bad }

fn parse_id(word: Str) -> TransactionId {
  TransactionId.of(parse_number(word)) else fail Rejection.bad
}

fn parse_wait(word: Str) -> Duration {
  ms = parse_number(word)
  if ms > max_wait_ms { fail Rejection.bad }
  Duration.from_ms(ms)
}

fn parse_range(start: Str, end: Str) -> KeyRange {
  claim if grammar.is_range(start, end) { succeeds } else { fails :bad }
  claim if succeeds {
    every key: Key { result.has(key) == grammar.is_in_range(key, start, end) }
  }

  range = KeyRange {
    start: if start == no_bound { "" } else { parse_key(start) },
    end: if end == no_bound { none } else { parse_key(end) },
  }

  // An empty range would protect nothing. Its sender has swapped the ends, or takes it to include
  // its end.
  if not range.has(range.start) { fail Rejection.bad }
  range
}

fn parse_key(word: Str) -> Key {
  claim if grammar.is_key(word) { succeeds and result == word } else { fails :bad }

  if word == no_bound or not is_word(word) { fail Rejection.bad }
  Key.of(word) else fail Rejection.bad
}

// Whether the text can be sent as one word of a line, with no space or control character in it.
pub fn is_word(text: Str) -> Bool {
  claim result == grammar.is_word(text)

  not text.is_empty() and text.bytes.all(byte => byte > ' ' and byte != 0x7f)
}

// ## Replies

pub fn certify_reply(answer: CertifyAnswer) -> Text {
  claim result == grammar.certify_line(answer)

  match answer {
    :decided(verdict) => verdict_reply(verdict)
    :blocked(holder) => blocked_reply(holder)
  }
}

pub fn reserve_reply(answer: ReserveAnswer) -> Text {
  claim result == grammar.reserve_line(answer)

  match answer {
    :reserved(position) => "RESERVED {position}"
    :blocked(holder) => blocked_reply(holder)
  }
}

fn blocked_reply(holder: Origin) -> Text { "BLOCKED {holder.replica} {holder.id}" }

fn verdict_reply(verdict: Verdict) -> Text {
  claim result == grammar.verdict_line(verdict)

  match verdict {
    :committed(number) => "COMMITTED {number}"
    :conflict(Conflict { number, origin, key }) =>
      "CONFLICT {number} {origin.replica} {origin.id} {key}"
    :too_old(floor) => "REFUSED too_old {floor}"
    :too_new(head) => "REFUSED too_new {head}"
  }
}

pub fn page_reply(page: Page) -> Text {
  claim result == grammar.page_lines(page)

  var reply = "COMMITS {page.commits.size} {page.head}"
  for (number, commit) in page.commits {
    reply.add("\n{number} {commit.origin.replica} {commit.origin.id} AFTER {commit.after}")
    for key in commit.writes { reply.add(" WRITE {key}") }
    if commit.payload is some(payload) { reply.add(" DATA {payload}") }
  }

  reply
}

pub fn status_reply(state: State) -> Text {
  var reply = "STATUS {state.members.size()} {state.history.floor} {state.history.head}"
  for member in state.members.all() { reply.add("\n{member.key()} {member.value()}") }

  reply
}
