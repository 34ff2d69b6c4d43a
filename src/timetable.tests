import ./clock { Time }
import ./journey { Stays }
import ./layout { SectionId }

fn stay(section: SectionId, enters: Time, leaves: Time) -> Stay { Stay { section, enters, leaves } }

test "a train may come exactly a gap before or after another, but no closer" {
  var timetable = Timetable.new(30)
  timetable.add("a", Journey.of([stay(0, 100, 200)]))
  expect timetable.add("b", Journey.of([stay(0, 229, 300)])) fails Clash { holder: "a", .. }
  expect timetable.add("b", Journey.of([stay(0, 10, 71)])) fails Clash { holder: "a", .. }
  timetable.add("b", Journey.of([stay(0, 230, 300)]))
  timetable.add("c", Journey.of([stay(0, 10, 70)]))
}

test "a train needs no gap behind itself" {
  var timetable = Timetable.new(60)
  timetable.add("shuttle", Journey.of([stay(0, 0, 10), stay(1, 10, 20), stay(0, 20, 30)]))
  timetable.cancel("shuttle")
  expect timetable.occupancy.is_free(each(0, 1), Span { start: 0, end: 1000 })
}

test "a name is in use until its train is canceled" {
  var timetable = Timetable.new(1)
  timetable.add("a", Journey.of([stay(0, 0, 1)]))
  expect timetable.add("a", Journey.of([stay(1, 0, 1)])) fails TrainError.duplicate("a")
  timetable.cancel("a")
  expect timetable.cancel("a") fails TrainError.unknown("a")
  timetable.add("a", Journey.of([stay(0, 0, 1)]))
}

type Name = a | b | c | d
type Track = u32 where it < 3
type Short = u32 where 1 <= it <= 70
data Visit { section: Track, enters: u8, length: Short }
type Step = add(Name, Visit, Visit?) | cancel(Name)

fn Visit.stay(self) -> Stay { stay(@section, @enters, @length + @enters) }

fn are_apart(one: Stay, other: Stay, gap: u32) -> Bool {
  one.section != other.section
    or one.leaves + gap <= other.enters
    or other.leaves + gap <= one.enters
}

test "just the trains that keep the gap are accepted, and just their seconds are reserved" (
  gap: Short,
  steps: List<Step>,
) {
  var timetable = Timetable.new(gap), model = Map<Text, Stays>()
  for step in steps {
    match step {
      :add(train, first, second) => {
        var stays: Stays = [first.stay()]
        if second is some(visit) { stays.push(visit.stay()) }
        fits = model.all((_, others) => {
          others.all(other => stays.all(own => are_apart(own, other, gap)))
        })

        if model.has(train.name) {
          expect timetable.add(train.name, Journey.of(stays)) fails TrainError.duplicate(_)
        } else if fits {
          timetable.add(train.name, Journey.of(stays))
          model[train.name] = stays
        } else {
          expect timetable.add(train.name, Journey.of(stays)) fails Clash { .. }
        }
      }
      :cancel(train) => if model.swap_remove(train.name) is not none {
        timetable.cancel(train.name)
      }
    }
  }

  expect Map.of_pairs(timetable.trains.map((name, journey) => (copy name, journey.stays())))
    == model
  all_stays = model.values().join([])
  for section in u32(0)..3 {
    for second in 0..400 {
      is_held = all_stays.any(held => {
        held.section == section and held.enters <= second < held.leaves + gap
      })

      expect timetable.occupancy.is_free(section, Span { start: second, end: second + 1 })
        == not is_held
    }
  }
}
