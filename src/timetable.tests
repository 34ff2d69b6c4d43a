import random
import sim
import tasks
import ./clock { Time }
import ./journey { Stays }
import ./layout { SectionId }

fn stay(section: SectionId, enters: Time, leaves: Time) -> Stay { Stay { section, enters, leaves } }

test "a train may come exactly a gap before or after another, but no closer" {
  var timetable = Timetable.new(30)
  timetable.add("a", Journey.of([stay(0, 100, 200)]))
  expect timetable.add("b", Journey.of([stay(0, 229, 300)])) fails Clash { holder: "a", .. }
  expect timetable.add("b", Journey.of([stay(0, 10, 71)])) fails Clash { holder: "a", .. }
  timetable.add("b", Journey.of([stay(0, 230, 300)]))
  timetable.add("c", Journey.of([stay(0, 10, 70)]))
}

test "a train needs no gap behind itself" {
  var timetable = Timetable.new(60)
  timetable.add("shuttle", Journey.of([stay(0, 0, 10), stay(1, 10, 20), stay(0, 20, 30)]))
  timetable.cancel("shuttle")
  timetable.settle()
  expect timetable.occupancy.is_free(each(0, 1), Span { start: 0, end: 1000 })
}

test "a name is in use until its train is canceled" {
  var timetable = Timetable.new(1)
  timetable.add("a", Journey.of([stay(0, 0, 1)]))
  expect timetable.add("a", Journey.of([stay(1, 0, 1)])) fails TrainError.duplicate("a")
  timetable.cancel("a")
  timetable.settle()
  expect timetable.cancel("a") fails TrainError.unknown("a")
  timetable.add("a", Journey.of([stay(0, 0, 1)]))
}

type Name = a | b | c | d
type Track = u32 where it < 3
type Short = u32 where 1 <= it <= 70
data Visit { section: Track, enters: u8, length: Short }
type Step = add(Name, Visit, Visit?) | cancel(Name)

fn Visit.stay(self) -> Stay { stay(@section, @enters, @length + @enters) }

fn are_apart(one: Stay, other: Stay, gap: u32) -> Bool {
  one.section != other.section
    or one.leaves + gap <= other.enters
    or other.leaves + gap <= one.enters
}

test "just the trains that keep the gap are accepted, and just their seconds are reserved" (
  gap: Short,
  steps: List<Step>,
) {
  var timetable = Timetable.new(gap), model = Map<Text, Stays>()
  for step in steps {
    match step {
      :add(train, first, second) => {
        var stays: Stays = [first.stay()]
        if second is some(visit) { stays.push(visit.stay()) }
        fits = model.all((_, others) => {
          others.all(other => stays.all(own => are_apart(own, other, gap)))
        })

        if model.has(train.name) {
          expect timetable.add(train.name, Journey.of(stays)) fails TrainError.duplicate(_)
        } else if fits {
          timetable.add(train.name, Journey.of(stays))
          model[train.name] = stays
        } else {
          expect timetable.add(train.name, Journey.of(stays)) fails Clash { .. }
        }
      }
      :cancel(train) => if model.swap_remove(train.name) is not none {
        timetable.cancel(train.name)
        timetable.settle()
      }
    }
  }

  expect Map.of_pairs(timetable.trains.map((name, journey) => (copy name, journey.stays())))
    == model
  all_stays = model.values().join([])
  for section in u32(0)..3 {
    for second in 0..400 {
      is_held = all_stays.any(held => {
        held.section == section and held.enters <= second < held.leaves + gap
      })

      expect timetable.occupancy.is_free(section, Span { start: second, end: second + 1 })
        == not is_held
    }
  }
}

fn Timetable.listing(self) -> List<(Text, Time, Time, Stays)> {
  @trains.map((name, journey) => (copy name, journey.start, journey.end, journey.stays()))
}

// Trains may come straight back into a section, and they run across slices and eras.
test "adding trains in bulk is the same as adding them in turn" (seed: u32) {
  var rng = random.new(seed)
  gap = u32(rng.between(1, 90))
  patterns = List.filled_by(3, _ => {
    var time: Time = 0
    Journey.of(List.filled_by(rng.between(1, 5), _ => {
      enters = time
      time += u32(rng.between(1, if rng.chance(0.1) { 20_000 } else { 60 }))
      stay(u32(rng.below(10)), enters, time)
    }))
  })

  var bulk = Timetable.new(gap), in_turn = Timetable.new(gap)
  for _ in 0..6 {
    names = List.filled_by(3, _ => "{rng.below(100)}")
    repeats = names.map(name => {
      Repeat {
        name,
        pattern: rng.below(3),
        start: u32(rng.between(1, 9) * 16_384 - rng.below(400)),
      }
    })

    var tried = copy in_turn, fits = true
    for repeat in repeats {
      journey = patterns[repeat.pattern].starting_at(repeat.start) else panic("it's early")
      tried.add(repeat.name, journey) catch _ { fits = false }
    }

    if fits { in_turn = tried }
    expect bulk.add_all(patterns, repeats, 10) == fits
    expect bulk.listing() == in_turn.listing()
  }

  for section in u32(0)..10 {
    for start in 0..200_000 by 256 {
      expect bulk.occupancy.reserved_at_either(section, start, 0)
        == in_turn.occupancy.reserved_at_either(section, start, 0)
    }
  }
}

test "a change that's settled early waits for an earlier one on the same track" {
  var timetable = Timetable.new(10)
  timetable.add("a", Journey.of([stay(0, 0, 100)]))
  timetable.cancel("a")
  timetable.add_unchecked("b", Journey.of([stay(0, 50, 200)]))
  timetable.cancel("b")
  timetable.add_unchecked("c", Journey.of([stay(0, 150, 300)]))
  timetable.settle_between(250, 260)
  expect not timetable.has_room(stay(0, 250, 251))

  timetable.settle()
  for second in 0..400 {
    expect timetable.occupancy.is_free(0, Span { start: second, end: second + 1 })
      == not (150 <= second < 310)
  }
}

// Adds a train without looking at its track, after as many others as are given.
fn settle_after_adding(wanted: Stay, others: Int) {
  var timetable = Timetable.new(30)
  timetable.add("booked", Journey.of([stay(0, 16_400, 16_500)]))
  for i in 1..=others {
    timetable.add_unchecked("{i}", Journey.of([stay(u32(i), 0, 10)]))
  }

  timetable.add_unchecked("extra", Journey.of([wanted]))
  timetable.settle()
}

// Many changes are settled on all cores. The early train starts in one shard, and clashes in the
// next.
test "settling stops the program if a train was added within the gap of another" {
  others = each(0, few_changes)
  (clear, close) = each(
    (stay(0, 16_300, 16_370), stay(0, 16_300, 16_371)),
    (stay(0, 16_530, 16_600), stay(0, 16_529, 16_600)),
  )

  settle_after_adding(clear, others)
  sim.allow_panics(1)
  expect tasks.isolated(() => settle_after_adding(close, others)) fails tasks.StopReport {
    reason: :panic,
    ..,
  }
}
