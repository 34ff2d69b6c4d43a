// Which seconds of each track section are reserved.
//
// Time is cut into slices of 8,192 seconds. A flat hash table, the directory, is keyed by section
// and slice, and gives a mask with a bit for each second of the slice. The masks lie in a list
// beside its slots, so an empty slot is small, and no mask moves when the slots grow.
//
// The slices are dealt out among several such tables, the shards, so that each core can fill one.
import ./directory { Directory, MaskId }
import ./moments { Moments }
import ./padding { Padding, blank_padding }
import ./window { Window, lanes }

const slice_bits = 13
const slice_seconds = 1 << slice_bits
const mask_words = slice_seconds / 64
const line_words = 8

// An era is two slices in a row, which go to the same shard.
const era_bits = slice_bits + 1
const shard_count = 8

// A slice's number has to fit in half of a key.
pub type Second = Int where 0 <= it < 1 << 37

// The seconds from start up to, but not including, end.
pub data Span { start: Second, end: Second } where start < end

type Mask = [Moments; mask_words]

// Mask 0 is always blank, and stands for any slice with nothing reserved.
pub type Shard {
  number: Int,
  ids: Directory,
  masks: List<Mask>,
  spare_masks: List<MaskId> = [],
  noted: List<(MaskId, Piece)> = [],
  padding: Padding = blank_padding,
}

pub type Occupancy { shards: [Shard; shard_count] }

pub fn Occupancy.new() -> Occupancy {
  shard = Shard { number: 0, ids: Directory.new(), masks: [[0; mask_words]] }
  var shards = [shard; shard_count]
  for number in 0..shard_count { shards[number].number = number }
  Occupancy { shards }
}

// Edits the shards on all cores.
pub inline fn Occupancy.edit_shards<E>(edit self, change: pure fn(edit Shard) fails E) fails E {
  @shards.parallel_each((_, edit shard) => change(edit shard))
}

pub inline fn Occupancy.is_free(self, section: u32, span: Span) -> Bool {
  var time: Int = span.start
  while time < span.end {
    piece = Piece.of(time, span.end)
    if not window.is_empty(piece.taken_in(@mask_at(section, time))) { return false }
    time = piece.end
  }

  true
}

// Moment i of the result is set if the section is reserved at `first + i`, or `later` seconds after
// that. Nothing is reserved before time 0.
pub inline fn Occupancy.reserved_at_either(
  self,
  section: u32,
  first: Int,
  later: Second,
) -> Window {
  offset = first & (slice_seconds - 1)
  last_offset = offset + later
  if last_offset >= slice_seconds - window.width {
    return window.either(@reserved_from(section, first), @reserved_from(section, first + later))
  }

  // A search's next round will want what follows.
  mask = @mask_at(section, first)
  mask.prefetch((last_offset >> 6) + line_words)
  window.either(
    window.cut_from(mask, offset >> 6, offset & 63),
    window.cut_from(mask, last_offset >> 6, last_offset & 63),
  )
}

// The window may reach into the next slice.
inline fn Occupancy.reserved_from(self, section: u32, first: Int) -> Window {
  word = (first & (slice_seconds - 1)) >> 6
  mask = @mask_at(section, first)
  if word < mask_words - lanes { return window.cut_from(mask, word, first & 63) }

  next = @mask_at(section, first + slice_seconds)
  var joined = [Moments(0); 2 * lanes]
  for k in 0..lanes { joined[k] = mask[mask_words - lanes + k] }
  for k in 0..lanes { joined[lanes + k] = next[k] }
  window.cut_from(joined, word - (mask_words - lanes), first & 63)
}

// Starts to load the slot that leads to the section's bits for that time.
pub inline fn Occupancy.prefetch_slot(self, section: u32, time: Int) {
  @shards[shard_of(time)].prefetch_slot(section, time)
}

pub inline fn Shard.prefetch_slot(self, section: u32, time: Int) {
  @ids.prefetch(section, slice_of(time))
}

// Starts to load the section's bits for the two cache lines from `first` on.
pub inline fn Occupancy.prefetch(self, section: u32, first: Int) {
  mask = @mask_at(section, first)
  word = (first & (slice_seconds - 1)) >> 6
  mask.prefetch(word)
  if word + line_words < mask_words {
    mask.prefetch(word + line_words)
  } else {
    @mask_at(section, first + slice_seconds).prefetch(0)
  }
}

inline fn Occupancy.mask_at(self, section: u32, time: Int) -> read Mask {
  @shards[shard_of(time)].mask_at(section, time)
}

inline fn Shard.mask_at(self, section: u32, time: Int) -> read Mask {
  @masks[@ids.get(section, slice_of(time))]
}

pub inline fn Occupancy.reserve(edit self, section: u32, span: Span) {
  var time: Int = span.start
  while time < span.end {
    edit shard = @shards[shard_of(time)]
    id = shard.mask_to_fill(section, time)
    piece = Piece.of(time, span.end)
    piece.add_to(edit shard.masks[id])
    time = piece.end
  }
}

// Visits the shards that have any of the span's seconds.
pub inline fn Occupancy.each_shard_of<E>(edit self, span: Span, change: fn(edit Shard) fails E)
    fails E {
  for edit shard in @shards {
    if shard.covers(span) { change(edit shard) }
  }
}

// Whether any of the span's seconds belong to this shard.
pub inline fn Shard.covers(self, span: Span) -> Bool {
  first_era = span.start >> era_bits
  (@number - first_era) & (shard_count - 1) <= ((span.end - 1) >> era_bits) - first_era
}

// Reserves this shard's part of the span, once for each of the delays. Returns whether all of those
// seconds were free.
pub inline fn Shard.reserve_repeated(edit self, section: u32, span: Span, delays: [u32]) -> Bool {
  var slice = -1, id: MaskId = 0, clashes = window.empty
  for delay in delays {
    var time: Int = span.start + delay
    end = span.end + delay
    while time < end {
      if time >> slice_bits != slice {
        if shard_of(time) != @number {
          time = next_era(time)
          continue
        }

        (slice, id) = (time >> slice_bits, @mask_to_fill(section, time))
      }

      piece = Piece.of(time, end)
      edit mask = @masks[id]
      clashes = window.either(clashes, piece.taken_in(mask))
      piece.add_to(edit mask)
      time = piece.end
    }
  }

  window.is_empty(clashes)
}

// Notes this shard's part of the span for reserve_noted, and starts to load its bits. Noting all of
// a train's spans first lets those loads overlap.
pub inline fn Shard.note(edit self, section: u32, span: Span) {
  each_own_piece(@number, span, (time, piece) => {
    id = @mask_to_fill(section, time)
    @masks[id].prefetch(piece.word)
    @masks[id].prefetch(piece.word + lanes - 1)
    @noted.push((id, piece))
  })
}

// Reserves the spans that were noted, and returns whether all of them were free. They may overlap
// each other.
pub inline fn Shard.reserve_noted(edit self) -> Bool {
  var clashes = window.empty
  for (id, piece) in @noted { clashes = window.either(clashes, piece.taken_in(@masks[id])) }
  for (id, piece) in @noted { piece.add_to(edit @masks[id]) }
  @noted.clear()
  window.is_empty(clashes)
}

// Starts to load the bits that `release` will need.
pub inline fn Shard.prefetch(self, section: u32, span: Span) {
  each_own_piece(@number, span, (time, piece) => {
    mask = @mask_at(section, time)
    mask.prefetch(piece.word)
    mask.prefetch(piece.word + line_words)
  })
}

// Visits each piece of the span that's in the shard, along with its start.
inline fn each_own_piece(shard_number: Int, span: Span, visit: fn(Int, Piece)) {
  var time: Int = span.start
  while time < span.end {
    if shard_of(time) == shard_number {
      piece = Piece.of(time, span.end)
      visit(time, piece)
      time = piece.end
    } else {
      time = next_era(time)
    }
  }
}

// Returns the section's mask for the slice that the time is in, and adds one if there's none.
inline fn Shard.mask_to_fill(edit self, section: u32, time: Int) -> MaskId {
  id = @ids.get(section, slice_of(time))
  if id != 0 { id } else { @add_mask(section, time) }
}

fn Shard.add_mask(edit self, section: u32, time: Int) -> MaskId {
  id = @spare_masks.pop() else MaskId(@masks.size)
  if id == @masks.size { @masks.push([0; mask_words]) }
  @ids.put(section, slice_of(time), id)
  id
}

// Frees this shard's part of the span. Some of it may be free already.
pub inline fn Shard.release(edit self, section: u32, span: Span) {
  each_own_piece(@number, span, (time, piece) => @release_piece(section, time, piece))
}

inline fn Shard.release_piece(edit self, section: u32, time: Int, piece: Piece) {
  id = @ids.get(section, slice_of(time))
  if id == 0 { return }
  piece.remove_from(edit @masks[id])

  // The words near the piece are loaded already, and usually show that the mask is still in use.
  for k in 0..mask_words {
    if @masks[id][(piece.word + k) % mask_words] != 0 { return }
  }

  @spare_masks.push(id)
  @ids.remove(section, slice_of(time))
}

// A time before 0 gets the number of a slice that's past the end of the clock.
inline fn slice_of(time: Int) -> u32 { u32.wrap(time >> slice_bits) }

inline fn shard_of(time: Int) -> Int { (time >> era_bits) & (shard_count - 1) }

inline fn next_era(time: Int) -> Int { ((time >> era_bits) + 1) << era_bits }

type FirstWord = Int where 0 <= it <= mask_words - lanes

// As much of the start of a span as lies in one window of one mask. The rest begins at `end`.
type Piece { word: FirstWord, moments: Window, end: Int }

inline fn Piece.of(start: Int, end: Int) -> Piece {
  offset = start & (slice_seconds - 1)
  word = min(offset >> 6, mask_words - lanes)
  skipped = offset - 64 * word
  Piece {
    word,
    moments: window.within(skipped, min(skipped + end - start, window.width)),
    end: start - skipped + window.width,
  }
}

inline fn Piece.surroundings(self, mask: Mask) -> Window {
  var words = window.empty
  for k in 0..lanes { words[k] = mask[@word + k] }
  words
}

inline fn Piece.taken_in(self, mask: Mask) -> Window { window.both(@surroundings(mask), @moments) }

inline fn Piece.add_to(self, edit mask: Mask) {
  words = window.either(@surroundings(mask), @moments)
  for k in 0..lanes { mask[@word + k] = words[k] }
}

inline fn Piece.remove_from(self, edit mask: Mask) {
  words = window.without(@surroundings(mask), @moments)
  for k in 0..lanes { mask[@word + k] = words[k] }
}
