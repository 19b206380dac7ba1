// Ranges of keys that don't overlap, and the transaction that each was reserved for. They're kept
// in order, so finding a key's holder takes one lookup however many there are.
import server/store
import ./key { KeyRange }
import ./transaction { Origin }

data Span { end: Text?, holder: Origin }

data SpanIndexes { holder: store.Index<Origin> }

SpanIndexes is store.Indexes<Text, Span> {
  fn add_keys(edit self, _start: Text, span: Span) { @holder.add(span.holder) }
}

pub type Spans { by_start: store.Table<Text, Span, store.InMemory, SpanIndexes> = store.Table() }

pub Spans is store.Tables

pub fn Spans.new() -> Spans { Spans {} }

pub fn Spans.holder_of(self, key: Str) -> Origin? { @by_start.get(try @start_around(key))?.holder }

// Returns the start of the span that has the key.
fn Spans.start_around(self, key: Str) -> Text? {
  row = try @by_start.all().through(key).reversed().first()
  if row.value().end is some(end) and end <= key { none } else { row.key() }
}

// Returns the starts of up to `limit` spans that overlap the ranges, once for each range.
pub fn Spans.overlapping(self, ranges: [KeyRange], limit: Size) -> List<Text> {
  var starts = List<Text>()
  for range in ranges {
    if starts.size >= limit { break }
    if @start_around(range.start) is some(start) { starts.push(start) }
    inside = @by_start.all().after(range.start).before(range.end)
    starts.append(inside.limit(limit - starts.size).keys())
  }

  starts
}

// Returns the starts of up to `limit` of the holder's spans.
pub fn Spans.held_by(self, holder: Origin, limit: Size) -> List<Text> {
  @by_start.all_with_key(it => it.holder, holder).limit(limit).keys()
}

// Whether the holder's spans are just these ranges, which are in order.
pub fn Spans.has_exactly(self, holder: Origin, ranges: [KeyRange]) -> Bool {
  @held_by(holder, ranges.size + 1) == ranges.map(range => range.start)
    and ranges.all(range => @by_start.get(range.start) == Span { end: range.end, holder })
}

// The ranges mustn't overlap each other, or any span.
pub fn Spans.add(edit self, holder: Origin, ranges: [KeyRange]) {
  for range in ranges {
    @by_start.insert(range.start, Span { end: range.end, holder })
  }
}

pub fn Spans.remove(edit self, starts: [Text]) {
  for start in starts { @by_start.remove(start) }
}
