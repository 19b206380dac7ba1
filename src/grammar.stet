// What README.md says that a line means, for the claims in protocol.stet and talk.stet. None of it
// runs. It shares no constant or helper with the parser, so that one slip can't change both.
import ./history { Commit, Page, Verdict }
import ./key { Key, KeySet }
import ./protocol { Request }
import ./reservations { ReserveAnswer, Wanted }
import ./state { CertifyAnswer }
import ./transaction { Origin, Transaction }

// ## Words

pub spec fn is_word(word: [u8]) -> Bool {
  word.size > 0 and every byte in word { byte > ' ' and byte != 0x7f }
}

pub spec fn is_key(word: [u8]) -> Bool { is_word(word) and word.size <= 1_024 and word != "*" }

// The number that the word spells in decimal digits, if it fits in an Int.
pub spec fn number(word: [u8]) -> Int? { word.parse_digits(10) }

spec fn is_position(word: [u8]) -> Bool { number(word) is not none }

spec fn is_id(word: [u8]) -> Bool { number(word) is some(id) and id >= 1 }

spec fn is_wait(word: [u8]) -> Bool { number(word) is some(ms) and ms <= 60_000 }

pub spec fn is_lifetime(word: [u8]) -> Bool { number(word) is some(ms) and 1 <= ms <= 60_000 }

// A `*` leaves an end open, and a range can't be empty.
pub spec fn is_range(start: [u8], end: [u8]) -> Bool {
  (start == "*" or is_key(start))
    and (end == "*" or is_key(end))
    and (start == "*" or end == "*" or start < end)
}

pub spec fn is_in_range(key: [u8], start: [u8], end: [u8]) -> Bool {
  (start == "*" or start <= key) and (end == "*" or key < end)
}

// ## A transaction's clauses

pub spec fn are_clauses(words: [[u8]]) -> Bool {
  match words {
    [] => true
    ["READ" | "WRITE", key, ..] => is_key(key) and are_clauses(words[2..])
    ["RANGE", start, end, ..] => is_range(start, end) and are_clauses(words[3..])
    ["DATA", word] => is_word(word)
    else => false
  }
}

// Whether the clauses list this key as read, or a range that has it.
pub spec fn reads(words: [[u8]], key: [u8]) -> Bool {
  match words {
    ["READ", read, ..] => key == read or reads(words[2..], key)
    ["RANGE", start, end, ..] => is_in_range(key, start, end) or reads(words[3..], key)
    ["WRITE", _, ..] => reads(words[2..], key)
    else => false
  }
}

pub spec fn writes(words: [[u8]], key: [u8]) -> Bool {
  match words {
    ["WRITE", written, ..] => key == written or writes(words[2..], key)
    ["RANGE", _, _, ..] => writes(words[3..], key)
    ["READ", _, ..] => writes(words[2..], key)
    else => false
  }
}

pub spec fn payload(words: [[u8]]) -> [u8]? {
  match words {
    ["DATA", word] => word
    ["RANGE", _, _, ..] => payload(words[3..])
    ["READ" | "WRITE", _, ..] => payload(words[2..])
    else => none
  }
}

// Whether the transaction has all that the clauses list, byte for byte, and nothing else.
pub spec fn describe(words: [[u8]], transaction: Transaction) -> Bool {
  (every key: Key { transaction.has_read(key) == reads(words, key) })
    and (every key: Key { transaction.writes.has(key) == writes(words, key) })
    and transaction.payload == payload(words)
}

// ## A reservation's clauses

pub spec fn are_reserving_clauses(words: [[u8]]) -> Bool {
  match words {
    [] => true
    ["KEY", key, ..] => is_key(key) and are_reserving_clauses(words[2..])
    ["RANGE", start, end, ..] => is_range(start, end) and are_reserving_clauses(words[3..])
    else => false
  }
}

// Whether the clauses list this key, or a range that has it.
pub spec fn reserves(words: [[u8]], key: [u8]) -> Bool {
  match words {
    ["KEY", listed, ..] => key == listed or reserves(words[2..], key)
    ["RANGE", start, end, ..] => is_in_range(key, start, end) or reserves(words[3..], key)
    else => false
  }
}

// Whether these are all the keys that the clauses name, and no others.
pub spec fn describe_keys(words: [[u8]], keys: KeySet) -> Bool {
  every key: Key { keys.has(key) == reserves(words, key) }
}

pub spec fn describe_wanted(ms: [u8], words: [[u8]], wanted: Wanted) -> Bool {
  number(ms) == wanted.duration.ms() and describe_keys(words, wanted.keys)
}

// ## Requests

pub spec fn is_command(line: [u8], name: [u8]) -> Bool {
  line.parts(' ') is [first, ..] and first == name
}

pub spec fn has_clauses(line: [u8]) -> Bool {
  is_command(line, "CERTIFY") or is_command(line, "RESERVE") or is_command(line, "EXTEND")
}

pub spec fn is_request(line: [u8]) -> Bool {
  words = line.parts(' ')
  is_utf8(line) and match words {
    ["CERTIFY", id, snapshot, ..] => is_id(id) and is_position(snapshot) and are_clauses(words[3..])
    ["RESERVE", id, ms, _, ..] =>
      is_id(id) and is_lifetime(ms) and are_reserving_clauses(words[3..])
    ["EXTEND", id, _, ..] => is_id(id) and are_reserving_clauses(words[2..])
    ["RELEASE" | "FORGET", id] => is_id(id)
    ["FETCH" | "JOIN" | "ACK", position] => is_position(position)
    ["FETCH", position, "WAIT", ms] => is_position(position) and is_wait(ms)
    ["LEAVE" | "STATUS"] => true
    else => false
  }
}

// Whether this is the request that the line makes.
pub spec fn asks(line: [u8], request: Request) -> Bool {
  words = line.parts(' ')
  match request {
    :certify(id, transaction) => words is ["CERTIFY", id_word, snapshot, ..]
      and number(id_word) == id
      and number(snapshot) == transaction.snapshot
      and describe(words[3..], transaction)
    :reserve(id, wanted) => words is ["RESERVE", id_word, ms, ..]
      and number(id_word) == id
      and describe_wanted(ms, words[3..], wanted)
    :extend(id, keys) =>
      words is ["EXTEND", id_word, ..] and number(id_word) == id and describe_keys(words[2..], keys)
    :release(id) => words is ["RELEASE", word] and number(word) == id
    :forget(through) => words is ["FORGET", id] and number(id) == through
    :fetch(after, wait) => match words {
      ["FETCH", position] => number(position) == after and wait == 0s
      ["FETCH", position, "WAIT", ms] => number(position) == after and number(ms) == wait.ms()
      else => false
    }
    :join(position) => words is ["JOIN", word] and number(word) == position
    :acknowledge(position) => words is ["ACK", word] and number(word) == position
    :leave => words is ["LEAVE"]
    :status => words is ["STATUS"]
  }
}

// ## Replies

pub spec fn certify_line(answer: CertifyAnswer) -> [u8] {
  match answer {
    :decided(verdict) => verdict_line(verdict)
    :blocked(holder) => blocked_line(holder)
  }
}

pub spec fn reserve_line(answer: ReserveAnswer) -> [u8] {
  match answer {
    :reserved(position) => "RESERVED " + signed_decimal(position)
    :blocked(holder) => blocked_line(holder)
  }
}

spec fn blocked_line(holder: Origin) -> [u8] {
  "BLOCKED " + holder.replica.bytes + " " + signed_decimal(holder.id)
}

pub spec fn verdict_line(verdict: Verdict) -> [u8] {
  match verdict {
    :committed(number) => "COMMITTED " + signed_decimal(number)
    :conflict(conflict) =>
      "CONFLICT " + commit_name(conflict.number, conflict.origin) + " " + conflict.key.bytes
    :too_old(floor) => "REFUSED too_old " + signed_decimal(floor)
    :too_new(head) => "REFUSED too_new " + signed_decimal(head)
  }
}

pub spec fn page_lines(page: Page) -> [u8] {
  "COMMITS "
    + signed_decimal(page.commits.size)
    + " "
    + signed_decimal(page.head)
    + page.commits.flat_map(((number, commit)) => "\n" + commit_line(number, commit))
}

pub spec fn commit_line(number: Int, commit: Commit) -> [u8] {
  commit_name(number, commit.origin)
    + " AFTER "
    + signed_decimal(commit.after)
    + commit.writes.flat_map(key => " WRITE " + key.bytes)
    + if commit.payload is some(word) { " DATA " + word.bytes } else { [] }
}

spec fn commit_name(number: Int, origin: Origin) -> [u8] {
  signed_decimal(number) + " " + origin.replica.bytes + " " + signed_decimal(origin.id)
}
