// Ranges of keys that don't overlap, and the transaction that each was reserved for. They're kept
// in order, so finding a key's holder takes one lookup however many there are.
import server/store
import ./disk_size
import ./key { are_apart, are_filled, is_covered, KeyRange }
import ./tally { Tally }
import ./transaction { Origin }

data Span { end: Text?, holder: Origin }

data SpanIndexes { holder: store.Index<Origin> }

SpanIndexes is store.Indexes<Text, Span> {
  fn add_keys(edit self, _start: Text, span: Span) { @holder.add(span.holder) }
}

pub type Spans {
  by_start: store.Table<Text, Span, store.InMemory, SpanIndexes> = store.Table(),
  pub readonly tally: Tally = Tally(),
}

pub Spans is store.Tables

pub fn Spans.new() -> Spans { Spans {} }

// Whether a span starts here, and has the key.
pub spec fn Spans.has_at(self, start: Text, key: Text) -> Bool {
  @by_start.row(start) is some(span)
    and start <= key
    and (if span.end is some(end) { key < end } else { true })
}

// The holder of the span that starts here, if one does.
pub spec fn Spans.owner(self, start: Text) -> Origin? { @by_start.row(start)?.holder }

pub spec fn Spans.holds(self, holder: Origin, key: Text) -> Bool {
  any start: Text { @has_at(start, key) and @owner(start) == holder }
}

// No span is empty, and none starts inside another.
pub spec fn Spans.is_valid(self) -> Bool {
  every start: Text, other: Text {
    if @owner(other) is not none { @has_at(start, other) == (start == other) }
  }
}

// Whether a span starts here, and either it or the range has the other's start.
pub spec fn Spans.meets(self, start: Text, range: KeyRange) -> Bool {
  @has_at(start, range.start) or (@owner(start) is not none and range.has(start))
}

pub fn Spans.holder_of(self, key: Str) -> Origin? {
  claim if @is_valid() {
    every holder: Origin { @holds(holder, key) == (result == holder) }
  }

  @holder_at(try @start_around(key))
}

pub fn Spans.holder_at(self, start: Text) -> Origin? {
  claim result == @owner(start)

  @by_start.get(start)?.holder
}

// Returns the start of the span that has the key.
fn Spans.start_around(self, key: Str) -> Text? {
  claim if @is_valid() {
    every start: Text { @has_at(start, key) == (result == start) }
  }

  row = try @by_start.all().through(key).reversed().first()
  if row.value().end is some(end) and end <= key { none } else { row.key() }
}

// Returns the span that starts here, if it's the holder's.
fn Spans.range_at(self, start: Text, holder: Origin) -> KeyRange? {
  span = try @by_start.get(start)
  if span.holder == holder { KeyRange { start, end: span.end } } else { none }
}

// Returns the span that has the key, if it's the holder's.
fn Spans.range_around(self, key: Str, holder: Origin) -> KeyRange? {
  @range_at(try @start_around(key), holder)
}

// Returns the starts of up to `limit` spans that overlap the ranges, once for each range. It passes
// over those that `ignored` holds.
pub fn Spans.overlapping(
  self,
  ranges: [KeyRange],
  limit: Size,
  ignored: Origin? = none,
) -> List<Text> {
  claim result.size <= limit
  claim if @is_valid() {
    every start in result {
      @owner(start) != ignored and any range in ranges { @meets(start, range) }
    }
  }

  claim if @is_valid() and result.size < limit {
    every range in ranges, start: Text {
      if @meets(start, range) and @owner(start) != ignored { result.has(start) }
    }
  }

  var starts = List<Text>()
  for range in ranges {
    if starts.size >= limit { break }
    if @start_around(range.start) is some(start) and @holder_at(start) != ignored {
      starts.push(start)
    }

    starts.append(@starting_partway_through(range, limit - starts.size, ignored))
  }

  starts
}

// Returns the starts of up to `limit` spans that begin in the range, after its own start. It passes
// over those that `ignored` holds.
fn Spans.starting_partway_through(
  self,
  range: KeyRange,
  limit: Size,
  ignored: Origin?,
) -> List<Text> {
  claim result.size <= limit
  claim every start in result {
    @owner(start) is not none and @owner(start) != ignored and range.has(start)
  }

  claim if result.size < limit {
    every start: Text {
      if @owner(start) is not none
          and @owner(start) != ignored
          and range.has(start)
          and start != range.start {
        result.has(start)
      }
    }
  }

  var starts = List<Text>()
  for row in @by_start.all().after(range.start).before(range.end) {
    invariant every start: Text {
      if @owner(start) is not none
          and @owner(start) != ignored
          and range.has(start)
          and start != range.start {
        starts.has(start) or _rest.rows_left().get(start) is not none
      }
    }

    if starts.size >= limit { break }
    if row.value().holder != ignored { starts.push(row.key()) }
  }

  starts
}

// Returns the starts of up to `limit` of the holder's spans.
pub fn Spans.held_by(self, holder: Origin, limit: Size) -> List<Text> {
  claim result.size <= limit and every start in result { @owner(start) == holder }
  claim if result.size < limit {
    every start: Text {
      if @owner(start) == holder { result.has(start) }
    }
  }

  @by_start.all_with_key(it => it.holder, holder).limit(limit).keys()
}

// Whether the holder's spans are just these ranges, which are in order.
pub fn Spans.has_exactly(self, holder: Origin, ranges: [KeyRange]) -> Bool {
  claim if result {
    every key: Text {
      @holds(holder, key) == any range in ranges { range.has(key) }
    }
  }

  @held_by(holder, ranges.size + 1) == ranges.map(range => range.start)
    and ranges.all(range => @by_start.get(range.start) == Span { end: range.end, holder })
}

// Whether the holder has all of the range. Its spans never touch, so one of them has to include it.
pub fn Spans.has_all(self, holder: Origin, range: KeyRange) -> Bool {
  claim if @is_valid() and result {
    every key: Text {
      if range.has(key) { @holds(holder, key) }
    }
  }

  @range_around(range.start, holder) is some(held) and held.includes(range)
}

// Whether the ranges overlap neither each other, nor any span.
pub spec fn Spans.has_room_for(self, ranges: [KeyRange]) -> Bool {
  are_filled(ranges)
    and are_apart(ranges)
    and every range in ranges, start: Text { not @meets(start, range) }
}

pub fn Spans.add(edit self, holder: Origin, ranges: [KeyRange]) {
  spec was = old self
  claim if was.is_valid() and was.has_room_for(ranges) { @is_valid() }
  claim every origin: Origin, key: Text {
    @holds(origin, key)
      == (was.holds(origin, key) or (origin == holder and any range in ranges { range.has(key) }))
  }

  for done, range in ranges {
    invariant every it in ranges[..done] {
      was.owner(it.start) is none and @by_start.row(it.start) == Span { end: it.end, holder }
    }

    invariant every start: Text {
      @by_start.row(start) == was.by_start.row(start)
        or any it in ranges[..done] { it.start == start }
    }

    @by_start.insert(range.start, Span { end: range.end, holder })
  }

  @tally.count(added: ranges.sum(range => disk_size.of_span(range.start, range.end, holder)))
}

// Whether the only spans that overlap the range are the holder's.
pub spec fn Spans.is_free_for(self, holder: Origin, range: KeyRange) -> Bool {
  every start: Text {
    if @meets(start, range) { @owner(start) == holder }
  }
}

// Whether each span that shares a key with the ranges is the holder's, and is wholly inside them.
spec fn Spans.is_replaceable_by(self, holder: Origin, ranges: [KeyRange]) -> Bool {
  every start: Text, key: Text, other: Text {
    if @has_at(start, key) and is_covered(ranges, key) and @has_at(start, other) {
      @owner(start) == holder and is_covered(ranges, other)
    }
  }
}

// Gives the holder these ranges too, which may overlap its own spans but no others. Each is merged
// with those that it overlaps or touches, so the spans are the same in whatever order they came.
pub fn Spans.extend(edit self, holder: Origin, ranges: [KeyRange]) {
  spec was = old self
  claim if was.is_valid()
      and are_filled(ranges)
      and every range in ranges { was.is_free_for(holder, range) } {
    @is_valid() and every origin: Origin, key: Text {
      @holds(origin, key)
        == (was.holds(origin, key) or (origin == holder and is_covered(ranges, key)))
    }
  }

  // All of the looking comes first, since it's far slower in a table that has many unsaved edits.
  stretched = @stretch_all(holder, ranges)
  @remove(@replaced_by(stretched))
  @add(holder, stretched)
}

// Returns the spans that the holder needs in order to have these ranges, apart from those it has.
fn Spans.stretch_all(self, holder: Origin, ranges: [KeyRange]) -> List<KeyRange> {
  spec is_free = @is_valid()
    and are_filled(ranges)
    and every range in ranges { @is_free_for(holder, range) }
  claim if is_free {
    are_filled(result) and are_apart(result) and @is_replaceable_by(holder, result)
  }

  claim if is_free {
    every key: Text {
      @holds(holder, key) or is_covered(result, key) == is_covered(ranges, key)
    }
  }

  var stretched = List<KeyRange>()
  for done, range in ranges {
    invariant if is_free {
      are_filled(stretched) and @is_replaceable_by(holder, stretched)
    }

    invariant if is_free {
      every key: Text {
        @holds(holder, key) or is_covered(stretched, key) == is_covered(ranges[..done], key)
      }
    }

    if not @has_all(holder, range) { stretched.push(@stretch(holder, range)) }
  }

  key.merge(stretched)
}

// Returns the starts of all the spans in these stretched ranges, which are to take their place.
fn Spans.replaced_by(self, ranges: [KeyRange]) -> List<Text> {
  claim every start: Text {
    result.has(start) == (@owner(start) is not none and is_covered(ranges, start))
  }

  var starts = List<Text>()
  for range in ranges {
    starts.append(@by_start.all().from(range.start).before(range.end).keys())
  }

  starts
}

// How many spans, and how many bytes of their bounds.
pub data SpansSize { count: Int, bytes: Int }

// Measures the holder's spans that `extend` would replace. One short range can take in any number.
pub fn Spans.measure_replaced(self, holder: Origin, ranges: [KeyRange]) -> SpansSize {
  var count = 0, bytes = 0
  for range in ranges {
    if @has_all(holder, range) { continue }
    KeyRange { start, end } = @stretch(holder, range)
    for row in @by_start.all_with_key(it => it.holder, holder).from(start).before(end) {
      count += 1
      bytes += row.key().size
    }

    if end != range.end { bytes += end?.size else 0 }
  }

  SpansSize { count, bytes }
}

// Returns the range, stretched over any of the holder's spans that meet its ends.
fn Spans.stretch(self, holder: Origin, range: KeyRange) -> KeyRange {
  spec is_free = @is_valid() and range.has(range.start) and @is_free_for(holder, range)
  claim if is_free { result.has(result.start) }
  claim if is_free {
    every key: Text {
      if range.has(key) { result.has(key) } else if result.has(key) { @holds(holder, key) }
    }
  }

  claim if is_free {
    every start: Text, key: Text, other: Text {
      if @has_at(start, key) and result.has(key) and @has_at(start, other) {
        @owner(start) == holder and result.has(other)
      }
    }
  }

  var stretched = range
  if @by_start.all().before(range.start).reversed().first() is some(row)
      and @range_at(row.key(), holder) is some(earlier)
      and earlier.reaches(range.start) {
    stretched.start = earlier.start
  }

  if range.end is some(end) and @range_around(end, holder) is some(later) {
    stretched.end = later.end
  }

  // No span goes on past its end. This shortens the search for the last claim.
  prove if is_free and stretched.end is some(end) {
    every start: Text { start >= end or not @has_at(start, end) }
  }

  stretched
}

pub fn Spans.remove(edit self, starts: [Text]) {
  claim every start: Text {
    @by_start.row(start) == if starts.has(start) { none } else { (old @by_start).row(start) }
  }

  var removed = 0
  for start in starts {
    // A start may be listed twice.
    removed += @by_start.read(start, span => disk_size.of_span(start, span.end, span.holder)) else 0
    @by_start.remove(start)
  }

  @tally.count(removed: removed)
}

pub fn Spans.recount(edit self) {
  var size = 0
  for row in @by_start.all() {
    size += row.read(span => disk_size.of_span(row.key(), span.end, span.holder))
  }

  @tally.reset(size)
}
