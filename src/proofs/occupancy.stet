// Which seconds of which section a mask's bits stand for.
part of occupancy

spec fn is_blank(mask: Mask) -> Bool {
  every i in 0..mask_words { mask[i] == 0 }
}

spec fn shares_no_mask(ids: Directory) -> Bool {
  every section: u32 {
    every slice: u32 {
      every other: u32 {
        every other_slice: u32 {
          if ids.id(section, slice) != 0 and ids.id(section, slice) == ids.id(other, other_slice) {
            other == section and other_slice == slice
          }
        }
      }
    }
  }
}

spec fn has_noted_the_same(one: Shard, other: Shard) -> Bool {
  every section: u32 {
    every second: Second {
      one.has_noted(section, second) == other.has_noted(section, second)
    }
  }
}

// Whether the piece has that second of its slice.
spec fn Piece.has(self, offset: Int) -> Bool { window.has(@moments, offset - 64 * @word) }

spec fn Piece.is_free_in(self, mask: Mask) -> Bool {
  every i in 0..slice_seconds { not (@has(i) and window.has(mask, i)) }
}

// The piece is the first of the span from `start` to `end`.
spec fn Piece.begins(self, start: Int, end: Int) -> Bool {
  slice_start = start - offset_of(start)
  start < @end <= slice_start + slice_seconds
    and every i in 0..slice_seconds { @has(i) == (start <= slice_start + i < min(end, @end)) }
}

// Whether that piece of that mask stands for the section and time.
spec fn is_in(ids: Directory, id: MaskId, piece: Piece, section: u32, time: Int) -> Bool {
  ids.id(section, slice_of(time)) == id and piece.has(offset_of(time))
}

spec fn is_in_any(ids: Directory, notes: [(MaskId, Piece)], section: u32, time: Int) -> Bool {
  any note in notes { is_in(ids, note.0, note.1, section, time) }
}

proof fn what_a_piece_covers(ids: Directory, section: u32, start: Int, end: Int, piece: Piece) {
  spec id = ids.id(section, slice_of(start))

  require 0 <= start < 1 << 40, piece.begins(start, end), shares_no_mask(ids), id != 0

  claim every other: u32 {
    every second: Second {
      is_in(ids, id, piece, other, second)
        == (other == section and start <= second < min(end, piece.end))
    }
  }

  claim every second in start..piece.end { shard_of(second) == shard_of(start) }
}

proof fn what_a_piece_finds(shard: Shard, section: u32, start: Int, end: Int, piece: Piece) {
  spec mask = shard.masks[shard.ids.id(section, slice_of(start))]

  require 0 <= start < 1 << 40, piece.begins(start, end)

  claim piece.is_free_in(mask)
    == every second in start..min(end, piece.end) { not shard.holds(section, second) }
  claim every second in start..piece.end { shard_of(second) == shard_of(start) }

  prove every i in 0..slice_seconds {
    window.has(mask, i) == shard.holds(section, start - offset_of(start) + i)
  }
}

// Counting from `first`, the section is free from `seen` to `start`, and then reserved until `end`.
// That run is in the way of just the stays that begin before its end and reach its start.
proof fn what_a_run_adds(
  occupancy: Occupancy,
  section: u32,
  first: Int,
  length: Int,
  seen: Int,
  start: Int,
  end: Int,
) {
  require -(1 << 60) <= first <= 1 << 60, 0 < length < 1 << 40, 0 <= seen <= start <= end < 1 << 40
  require every second in first + seen..first + end {
    occupancy.holds(section, second) == (second >= first + start)
  }

  claim every i in 0..window.width {
    occupancy.holds_any(section, first + i, first + min(i + length, end))
      == (occupancy.holds_any(section, first + i, first + min(i + length, seen))
        or (start < end and start - length < i < end))
  } by {
    if start < end and start - length < i < end {
      prove occupancy.holds(section, first + max(i, start))
    }
  }
}
