// Which seconds of each track section are reserved.
//
// Time is cut into slices of 8,192 seconds. A flat hash table, the directory, is keyed by section
// and slice, and gives a mask with a bit for each second of the slice. The masks lie in a list
// beside its slots, so an empty slot is small, and no mask moves when the slots grow.
//
// The slices are dealt out among several such tables, the shards, so that each core can fill one.
part proofs/occupancy

import ./directory { Directory, MaskId }
import ./moments { Moments }
import ./padding { Padding, blank_padding }
import ./window { Window, lanes }

const slice_bits = 13
const slice_seconds = 1 << slice_bits
const mask_words = slice_seconds / 64
const line_words = 8

// Room for a longer stay is found sooner by testing its end, and leaping over what comes before.
const skimmed_stay = 1024

// An era is two slices in a row, which go to the same shard.
const era_bits = slice_bits + 1
const shard_count = 8

// A slice's number has to fit in half of a key.
pub type Second = Int where 0 <= it < 1 << 37

// The seconds from start up to, but not including, end.
pub data Span { start: Second, end: Second } where start < end

pub spec fn Span.has(self, time: Int) -> Bool { @start <= time < @end }

type Mask = [Moments; mask_words]

pub type Shard {
  pub readonly number: Int,
  ids: Directory,
  masks: List<Mask>,
  spare_masks: List<MaskId> = [],
  noted: List<(MaskId, Piece)> = [],
  pub has_overlap: Bool = false,  // how the core that fills it in bulk reports a clash
  padding: Padding = blank_padding,
}
  // Mask 0 stands for any slice with nothing reserved.
  claim @masks.size > 0 and is_blank(@masks[0])
  claim shares_no_mask(@ids)
  claim every section: u32 {
    every slice: u32 {
      @ids.id(section, slice) < @masks.size and not @spare_masks.has(@ids.id(section, slice))
    }
  }
  claim every id in @spare_masks { 0 < id < @masks.size and is_blank(@masks[id]) }
  claim every j in 0..@spare_masks.size {
    every i in 0..j { @spare_masks[i] != @spare_masks[j] }
  }
  claim every note in @noted { 0 < note.0 < @masks.size and not @spare_masks.has(note.0) }

pub type Occupancy { pub readonly shards: [Shard; shard_count] }
  claim every number, shard in @shards { shard.number == number and shard.has_no_notes() }

// Whether the section is reserved in that second.
pub spec fn Occupancy.holds(self, section: u32, time: Int) -> Bool {
  @shards[shard_of(time)].holds(section, time)
}

pub spec fn Occupancy.holds_any(self, section: u32, start: Int, end: Int) -> Bool {
  any second in start..end { @holds(section, second) }
}

pub spec fn Shard.holds(self, section: u32, time: Int) -> Bool {
  opaque

  window.has(@masks[@ids.id(section, slice_of(time))], offset_of(time))
}

pub spec fn holds_the_same(one: Shard, other: Shard) -> Bool {
  every section: u32 {
    every second: Second { one.holds(section, second) == other.holds(section, second) }
  }
}

pub spec fn Shard.owns(self, time: Int) -> Bool { shard_of(time) == @number }

pub spec fn Shard.has_no_notes(self) -> Bool { @noted.size == 0 }

pub spec fn Shard.has_noted(self, section: u32, time: Int) -> Bool {
  opaque

  is_in_any(@ids, @noted, section, time)
}

pub fn Occupancy.new() -> Occupancy {
  claim every section: u32 {
    every second: Second { not result.holds(section, second) }
  }

  shard = Shard { number: 0, ids: Directory.new(), masks: [[0; mask_words]] }
  var shards = [shard; shard_count]
  for number in 0..shard_count { shards[number].number = number }
  Occupancy { shards }
}

// Edits the shards in turn. The change is also told each one's number.
pub inline fn Occupancy.each_shard(edit self, change: fn(Int, edit Shard)) {
  for number in 0..shard_count { change(number, edit @shards[number]) }
}

// The same, on all cores.
pub inline fn Occupancy.edit_shards(edit self, change: pure fn(Int, edit Shard)) {
  @shards.parallel_each((number, edit shard) => change(number, edit shard))
}

pub inline fn Occupancy.is_free(self, section: u32, span: Span) -> Bool {
  claim result == every second in span.start..span.end { not @holds(section, second) }

  var time: Int = span.start
  while time < span.end {
    invariant every second in span.start..min(time, span.end) { not @holds(section, second) }

    piece = Piece.of(time, span.end)
    proof what_a_piece_finds(@shards[shard_of(time)], section, time, span.end, piece)
    if not window.is_empty(piece.taken_in(@mask_at(section, time))) { return false }
    time = piece.end
  }

  true
}

// Moment i of the result is set if the section is reserved at `first + i`, or `later` seconds after
// that. Nothing is reserved before time 0.
pub inline fn Occupancy.reserved_at_either(
  self,
  section: u32,
  first: Int,
  later: Second,
) -> Window {
  claim every i in 0..window.width {
    window.has(result, i) == (@holds(section, first + i) or @holds(section, first + i + later))
  }

  offset = offset_of(first)
  last_offset = offset + later
  if last_offset >= slice_seconds - window.width {
    return window.either(@reserved_from(section, first), @reserved_from(section, first + later))
  }

  // A search's next round will want what follows.
  mask = @mask_at(section, first)
  mask.prefetch((last_offset >> 6) + line_words)
  window.either(
    window.cut_from(mask, offset >> 6, offset & 63),
    window.cut_from(mask, last_offset >> 6, last_offset & 63),
  )
}

// Moment i of the result is set if the section is reserved in any of the `length` seconds from
// `first + i` on.
pub simd fn Occupancy.reserved_within(self, section: u32, first: Int, length: Second) -> Window {
  require length > 0, first.abs() <= 1 << 60
  claim every i in 0..window.width {
    window.has(result, i) == @holds_any(section, first + i, first + i + length)
  }

  var found = window.empty, done = 0
  while done < window.width + length - 1 and found != window.full {
    invariant done >= 0 and every i in 0..window.width {
      window.has(found, i) == @holds_any(section, first + i, first + min(i + length, done))
    }

    var rest = @reserved_from(section, first + done)
    spec var seen = 0
    while window.first(rest) is some(start) {
      invariant 0 <= seen <= window.width and every i in 0..window.width {
        window.has(rest, i) == (i >= seen and @holds(section, first + done + i))
      }

      invariant every i in 0..window.width {
        window.has(found, i) == @holds_any(section, first + i, first + min(i + length, done + seen))
      }

      end = window.first(window.without(window.between(start, window.width), rest))
        else window.width
      proof what_a_run_adds(self, section, first, length, done + seen, done + start, done + end)
      found = window.either(found, window.between(done + start - length + 1, done + end))
      rest = window.without(rest, window.between(0, end))
      spec seen = end
    }

    done += window.width
  }

  found
}

// The first time from `first` on at which the section is free for `length` seconds. If there's none
// before the limit, it returns a time from the limit on, before which there's none.
pub inline fn Occupancy.first_room(
  self,
  section: u32,
  first: Int,
  limit: Int,
  length: Second,
) -> Int {
  require length > 0, first.abs() <= 1 << 60, limit <= 1 << 60
  claim result >= first and every time in first..result { @holds_any(section, time, time + length) }
  claim result >= limit or not @holds_any(section, result, result + length)

  var start = first
  while start < limit {
    last = @last_reserved(section, start, start + length) else break
    start = if length <= skimmed_stay { @skim(section, last + 1, length) } else { last + 1 }
  }

  start
}

// Passes over times with no room, for as far in the slice as the ends of each word show that.
inline fn Occupancy.skim(self, section: u32, first: Int, length: Second) -> Int {
  require length > 0, first.abs() <= 1 << 61
  claim first <= result <= first + slice_seconds
  claim every time in first..result { @holds_any(section, time, time + length) }

  (mask, slice_start) = (@mask_at(section, first), first - offset_of(first))
  prove every i in 0..slice_seconds { window.has(mask, i) == @holds(section, slice_start + i) }

  var start = first
  for k in offset_of(first) >> 6..mask_words {
    invariant first <= start <= slice_start + slice_seconds
    invariant every time in first..start { @holds_any(section, time, time + length) }

    (word, word_start) = (mask[k], slice_start + 64 * k)
    first_held = word_start + word.trailing_zeros()
    last_held = word_start + 63 - word.leading_zeros()
    if first_held >= start + length or (length < 64 and word != moments.all) { break }
    prove word == 0 or (@holds(section, first_held) and @holds(section, last_held))
    prove every second in word_start..word_start + 64 {
      word != moments.all or @holds(section, second)
    }

    start = max(start, if word == 0 { start } else { last_held + 1 })
  }

  start
}

inline fn Occupancy.last_reserved(self, section: u32, start: Int, end: Int) -> Int? {
  claim if result is some(last) { start <= last < end and @holds(section, last) }
  claim result is not none or not @holds_any(section, start, end)

  var unseen_end = end
  while unseen_end > start {
    invariant unseen_end <= end and not @holds_any(section, unseen_end, end)

    first = max(unseen_end - window.width, start)
    if window.last_up_to(@reserved_from(section, first), unseen_end - first - 1) is some(found) {
      return first + found
    }

    unseen_end = first
  }

  none
}

// The window may reach into the next slice.
inline fn Occupancy.reserved_from(self, section: u32, first: Int) -> Window {
  claim every i in 0..window.width { window.has(result, i) == @holds(section, first + i) }

  word = offset_of(first) >> 6
  mask = @mask_at(section, first)
  if word < mask_words - lanes { return window.cut_from(mask, word, first & 63) }

  next = @mask_at(section, first + slice_seconds)
  var joined = [Moments(0); 2 * lanes]
  for k in 0..lanes { joined[k] = mask[mask_words - lanes + k] }
  for k in 0..lanes { joined[lanes + k] = next[k] }
  window.cut_from(joined, word - (mask_words - lanes), first & 63)
}

// Starts to load the slot that leads to the section's bits for that time.
pub inline fn Occupancy.prefetch_slot(self, section: u32, time: Int) {
  @shards[shard_of(time)].prefetch_slot(section, time)
}

pub inline fn Shard.prefetch_slot(self, section: u32, time: Int) {
  @ids.prefetch(section, slice_of(time))
}

// Starts to load the section's bits for the two cache lines from `first` on.
pub inline fn Occupancy.prefetch(self, section: u32, first: Int) {
  mask = @mask_at(section, first)
  word = offset_of(first) >> 6
  mask.prefetch(word)
  if word + line_words < mask_words {
    mask.prefetch(word + line_words)
  } else {
    @mask_at(section, first + slice_seconds).prefetch(0)
  }
}

inline fn Occupancy.mask_at(self, section: u32, time: Int) -> read Mask {
  @shards[shard_of(time)].mask_at(section, time)
}

inline fn Shard.mask_at(self, section: u32, time: Int) -> read Mask {
  @masks[@ids.get(section, slice_of(time))]
}

pub inline fn Occupancy.reserve(edit self, section: u32, span: Span) {
  claim every other: u32 {
    every second: Second {
      @holds(other, second)
        == ((old self).holds(other, second) or (other == section and span.has(second)))
    }
  }

  var time: Int = span.start
  while time < span.end {
    invariant time >= span.start
    invariant every other: u32 {
      every second: Second {
        @holds(other, second)
          == ((old self).holds(other, second)
            or (other == section and span.has(second) and second < time))
      }
    }

    edit shard = @shards[shard_of(time)]
    id = shard.mask_to_fill(section, time)
    piece = Piece.of(time, span.end)
    proof what_a_piece_covers(shard.ids, section, time, span.end, piece)
    shard.fill(id, piece)
    time = piece.end
  }
}

// Whether any of the span's seconds belong to this shard.
pub inline fn Shard.covers(self, span: Span) -> Bool {
  claim result or every second in span.start..span.end { not @owns(second) }

  first_era = span.start >> era_bits
  (@number - first_era) & (shard_count - 1) <= ((span.end - 1) >> era_bits) - first_era
}

// How many of the delays would move the span onto that time.
pub spec fn Span.repeats_at(self, delays: [u32], time: Int) -> Int {
  delays.count(delay => @has(time - delay))
}

// Reserves this shard's part of the span, once for each of the delays. Returns whether all of those
// seconds were free.
pub inline fn Shard.reserve_repeated(edit self, section: u32, span: Span, delays: [u32]) -> Bool {
  claim @number == old @number and @has_no_notes() == (old self).has_no_notes()
  claim if result {
    every other: u32 {
      every second: Second {
        if @owns(second) {
          Int(@holds(other, second))
            == Int((old self).holds(other, second))
              + if other == section { span.repeats_at(delays, second) } else { 0 }
        }
      }
    }
  }

  var slice = -1, id: MaskId = 0, clashes = window.empty
  for delay in delays {
    spec before = self
    spec was_clear = window.is_empty(clashes)
    var time: Int = span.start + delay
    end = span.end + delay
    while time < end {
      invariant time >= span.start + delay
      invariant slice == -1 or (id != 0 and id == @ids.id(section, u32.wrap(slice)))
      invariant if window.is_empty(clashes) {
        was_clear and every other: u32 {
          every second: Second {
            if @owns(second) {
              Int(@holds(other, second))
                == Int(before.holds(other, second))
                  + Int(other == section and span.has(second - delay) and second < time)
            }
          }
        }
      }

      if time >> slice_bits != slice {
        if shard_of(time) != @number {
          time = next_era(time)
          continue
        }

        (slice, id) = (time >> slice_bits, @mask_to_fill(section, time))
      }

      piece = Piece.of(time, end)
      proof what_a_piece_covers(@ids, section, time, end, piece)
      proof what_a_piece_finds(self, section, time, end, piece)
      clashes = window.either(clashes, piece.taken_in(@masks[id]))
      @fill(id, piece)
      time = piece.end
    }
  }

  window.is_empty(clashes)
}

// Notes this shard's part of the span for reserve_noted, and starts to load its bits. Noting all of
// a train's spans first lets those loads overlap.
pub inline fn Shard.note(edit self, section: u32, span: Span) {
  claim @number == old @number and holds_the_same(self, old self)
  claim every other: u32 {
    every second: Second {
      if @owns(second) {
        @has_noted(other, second)
          == ((old self).has_noted(other, second) or (other == section and span.has(second)))
      }
    }
  }

  each_own_piece(@number, span, (time, piece) => {
    invariant time >= span.start and @number == old @number and holds_the_same(self, old self)
    invariant every other: u32 {
      every second: Second {
        if @owns(second) {
          @has_noted(other, second)
            == ((old self).has_noted(other, second)
              or (other == section and span.has(second) and second < time))
        }
      }
    }

    id = @mask_to_fill(section, time)
    @note_piece(id, piece)
  })
}

inline fn Shard.note_piece(edit self, id: MaskId, piece: Piece) {
  proved require 0 < id < @masks.size and not @spare_masks.has(id)
  claim holds_the_same(self, old self)
  claim every other: u32 {
    every second: Second {
      @has_noted(other, second)
        == ((old self).has_noted(other, second) or is_in(@ids, id, piece, other, second))
    }
  }

  @masks[id].prefetch(piece.word)
  @masks[id].prefetch(piece.word + lanes - 1)
  @noted.push((id, piece))
}

// Reserves the spans that were noted, and returns whether all of them were free. They may overlap
// each other.
pub inline fn Shard.reserve_noted(edit self) -> Bool {
  claim @number == old @number and @has_no_notes()
  claim every section: u32 {
    every second: Second {
      @holds(section, second)
        == ((old self).holds(section, second) or (old self).has_noted(section, second))
    }
  }

  claim if result {
    every section: u32 {
      every second: Second {
        not ((old self).holds(section, second) and (old self).has_noted(section, second))
      }
    }
  }

  var clashes = window.empty
  for done, (id, piece) in @noted {
    invariant if window.is_empty(clashes) {
      every note in @noted[..done] { note.1.is_free_in(@masks[note.0]) }
    }

    clashes = window.either(clashes, piece.taken_in(@masks[id]))
  }

  for done in 0..@noted.size {
    invariant every section: u32 {
      every second: Second {
        @holds(section, second)
          == ((old self).holds(section, second) or is_in_any(@ids, @noted[..done], section, second))
      }
    }

    (id, piece) = @noted[done]
    @fill(id, piece)
  }

  @noted.clear()
  window.is_empty(clashes)
}

// Starts to load the bits that `release` will need.
pub inline fn Shard.prefetch(self, section: u32, span: Span) {
  each_own_piece(@number, span, (time, piece) => {
    mask = @mask_at(section, time)
    mask.prefetch(piece.word)
    mask.prefetch(piece.word + line_words)
  })
}

// Visits each piece of the span that's in the shard, along with its start.
inline fn each_own_piece(shard_number: Int, span: Span, visit: fn(Int, Piece)) {
  var time: Int = span.start
  while time < span.end {
    if shard_of(time) == shard_number {
      piece = Piece.of(time, span.end)
      visit(time, piece)
      time = piece.end
    } else {
      time = next_era(time)
    }
  }
}

// Returns the section's mask for the slice that the time is in, and adds one if there's none.
inline fn Shard.mask_to_fill(edit self, section: u32, time: Int) -> MaskId {
  claim result != 0 and result == @ids.id(section, slice_of(time))
  claim holds_the_same(self, old self) and has_noted_the_same(self, old self)

  id = @ids.get(section, slice_of(time))
  if id != 0 { id } else { @add_mask(section, time) }
}

fn Shard.add_mask(edit self, section: u32, time: Int) -> MaskId {
  proved require @ids.id(section, slice_of(time)) == 0
  claim result != 0 and result == @ids.id(section, slice_of(time))
  claim holds_the_same(self, old self) and has_noted_the_same(self, old self)

  id = @spare_masks.pop() else MaskId(@masks.size)
  if id == @masks.size { @masks.push([0; mask_words]) }
  @ids.put(section, slice_of(time), id)
  id
}

inline fn Shard.fill(edit self, id: MaskId, piece: Piece) {
  proved require id != 0 and not @spare_masks.has(id)
  claim every section: u32 {
    every second: Second {
      @holds(section, second)
        == ((old self).holds(section, second) or is_in(@ids, id, piece, section, second))
    }
  }

  piece.add_to(edit @masks[id])
}

// Frees this shard's part of the span. Some of it may be free already.
pub inline fn Shard.release(edit self, section: u32, span: Span) {
  proved require @has_no_notes()
  claim @number == old @number and @has_no_notes()
  claim every other: u32 {
    every second: Second {
      if @owns(second) {
        @holds(other, second)
          == ((old self).holds(other, second) and not (other == section and span.has(second)))
      }
    }
  }

  each_own_piece(@number, span, (time, piece) => {
    invariant every other: u32 {
      every second: Second {
        if @owns(second) {
          @holds(other, second)
            == ((old self).holds(other, second)
              and not (other == section and span.has(second) and second < time))
        }
      }
    }

    @release_piece(section, time, piece)
  })
}

inline fn Shard.release_piece(edit self, section: u32, time: Int, piece: Piece) {
  proved require @has_no_notes()
  claim every other: u32 {
    every second: Second {
      @holds(other, second)
        == ((old self).holds(other, second)
          and not (other == section
            and slice_of(second) == slice_of(time)
            and piece.has(offset_of(second))))
    }
  }

  id = @ids.get(section, slice_of(time))
  if id == 0 { return }
  piece.remove_from(edit @masks[id])

  // The words near the piece are loaded already, and usually show that the mask is still in use.
  if not is_unused(@masks[id], piece.word) { return }
  @spare_masks.push(id)
  @ids.remove(section, slice_of(time))
}

inline fn is_unused(mask: Mask, first_word: FirstWord) -> Bool {
  claim result == is_blank(mask)

  for k in 0..mask_words {
    invariant every i in 0..mask_words {
      if first_word <= i < first_word + k or i < first_word + k - mask_words { mask[i] == 0 }
    }

    if mask[(first_word + k) % mask_words] != 0 { return false }
  }

  true
}

inline fn offset_of(time: Int) -> Int { time & (slice_seconds - 1) }

// A time before 0 gets the number of a slice that's past the end of the clock.
inline fn slice_of(time: Int) -> u32 { u32.wrap(time >> slice_bits) }

inline fn shard_of(time: Int) -> Int { (time >> era_bits) & (shard_count - 1) }

inline fn next_era(time: Int) -> Int { ((time >> era_bits) + 1) << era_bits }

type FirstWord = Int where 0 <= it <= mask_words - lanes

// As much of the start of a span as lies in one window of one mask. The rest begins at `end`.
type Piece { word: FirstWord, moments: Window, end: Int }

inline fn Piece.of(start: Int, end: Int) -> Piece {
  claim result.begins(start, end)

  offset = offset_of(start)
  word = min(offset >> 6, mask_words - lanes)
  skipped = offset - 64 * word
  Piece {
    word,
    moments: window.within(skipped, min(skipped + end - start, window.width)),
    end: start - skipped + window.width,
  }
}

inline fn Piece.surroundings(self, mask: Mask) -> Window {
  claim every i in 0..window.width { window.has(result, i) == window.has(mask, 64 * @word + i) }

  var words = window.empty
  for k in 0..lanes { words[k] = mask[@word + k] }
  words
}

inline fn Piece.taken_in(self, mask: Mask) -> Window {
  claim window.is_empty(result) == @is_free_in(mask)

  window.both(@surroundings(mask), @moments)
}

inline fn Piece.add_to(self, edit mask: Mask) {
  claim every i in 0..slice_seconds { window.has(mask, i) == (window.has(old mask, i) or @has(i)) }

  @store(window.either(@surroundings(mask), @moments), edit mask)
}

inline fn Piece.remove_from(self, edit mask: Mask) {
  claim every i in 0..slice_seconds {
    window.has(mask, i) == (window.has(old mask, i) and not @has(i))
  }

  @store(window.without(@surroundings(mask), @moments), edit mask)
}

inline fn Piece.store(self, words: Window, edit mask: Mask) {
  claim every i in 0..slice_seconds {
    window.has(mask, i)
      == if 0 <= i - 64 * @word < window.width {
        window.has(words, i - 64 * @word)
      } else {
        window.has(old mask, i)
      }
  }

  for k in 0..lanes { mask[@word + k] = words[k] }
}
