// Why a journey unpacks to the stays that were packed.
part of journey

// The bytes for the first `count` stays.
spec fn packing(stays: [Stay], start: Time, count: Int) -> [u8] {
  if count <= 0 or count > stays.size { return [] }
  packing(stays, start, count - 1) + packed_stay(
    stays[count - 1],
    section_before(stays, count - 1),
    time_before(stays, start, count - 1),
  )
}

spec fn section_before(stays: [Stay], at: Int) -> Int {
  if 0 < at <= stays.size { stays[at - 1].section } else { -1 }
}

spec fn time_before(stays: [Stay], start: Time, at: Int) -> Time {
  if 0 < at <= stays.size { stays[at - 1].leaves } else { start }
}

spec fn packed_stay(stay: Stay, last_section: Int, last_end: Time) -> [u8] {
  opaque

  claim result.size > 0

  length = stay.leaves - stay.enters
  if stay.section == last_section + 1 and stay.enters == last_end and length < 256 {
    return [u8(length)]
  }

  [spelled_out] + spelling(stay, last_end)
}

spec fn spelling(stay: Stay, last_end: Time) -> [u8] {
  leb128.encoding(stay.section)
    + leb128.encoding(Int(leb128.zigzag(Int(stay.enters) - last_end)))
    + leb128.encoding(stay.leaves - stay.enters)
}

spec fn delayed(stays: [Stay], delay: Int) -> [Stay] {
  require every stay in stays {
    0 <= stay.enters + delay and stay.leaves + delay <= clock.last_time
  }

  claim is_delayed(result, stays, delay)

  stays.map(stay => Stay {
    ..stay,
    enters: Time(stay.enters + delay),
    leaves: Time(stay.leaves + delay),
  })
}

proof fn a_delay_keeps_the_packing(
  later: [Stay],
  later_start: Time,
  stays: [Stay],
  start: Time,
  count: Int,
) {
  require is_delayed(later, stays, Int(later_start) - start), 0 <= count <= stays.size
  claim packing(later, later_start, count) == packing(stays, start, count)

  if count > 0 {
    last = count - 1
    a_delay_keeps_the_packing(later, later_start, stays, start, last)
  }
}

proof fn where_a_stay_is_packed(stays: [Stay], start: Time, at: Int, count: Int) {
  require 0 <= at <= count <= stays.size
  claim at == count
    or appears_at(
      packing(stays, start, count),
      packed_stay(stays[at], section_before(stays, at), time_before(stays, start, at)),
      packing(stays, start, at).size,
    )

  if at < count - 1 { where_a_stay_is_packed(stays, start, at, count - 1) }
}
