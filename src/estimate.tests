import ./helpers { place_in }
import ./place { CorridorId }
import ./plan { CorridorEntry, ExitEntry, JunctionEntry, Plan, StairsEntry }

// Corridors 1 and 2 meet at a corner on floor -1, and stairs of 10 m lead from there to corridor 3
// on floor -2. Corridor 4 is on floor -1, and isn't joined to them. Each is 100 m long.
fn corner() -> Walkways {
  floors = [("a", -1), ("corner", -1), ("b", -1), ("c", -2), ("d", -2), ("e", -1), ("f", -1)]
  ends = [(1, "corner", "a"), (2, "corner", "b"), (3, "c", "d"), (4, "e", "f")]
  Walkways.of(Plan {
    junctions: floors.map(((name, floor)) => JunctionEntry { name, floor: i8(floor) }),
    corridors: ends.map(((id, from, to)) => CorridorEntry {
      id: u16(id),
      from,
      to,
      length_cm: 10_000,
    }),
    stairs: [StairsEntry { from: "corner", to: "c", length_cm: 1000 }],
    exits: [ExitEntry { id: 1, at: "a" }, ExitEntry { id: 2, at: "e" }],
  })
}

fn at(id: CorridorId, along: Along, weight: Weight) -> Candidate {
  Candidate { place: place_in(corner(), id, along), reach: 200, weight }
}

test "neighbours on a corridor are averaged by their weights" {
  best = at(1, 400, weight: 75)
  expect blend(best, [at(1, 800, weight: 25), best]) == at(1, 500, weight: 1).place
}

test "a candidate around a corner, on another floor or far away doesn't move the place" {
  best = at(1, 400, weight: 75)
  rival = each(at(2, 0, weight: 75), at(3, 800, weight: 75), at(1, 1401, weight: 75))
  expect blend(best, [rival, best]) == best.place
}

test "the floor is clear if it has 95% of the weight" {
  best = at(1, 400, weight: 50)
  expect is_floor_clear(best, [best, at(2, 9000, weight: 45), at(3, 0, weight: 5)])
  expect not is_floor_clear(best, [best, at(2, 9000, weight: 44), at(3, 0, weight: 6)])
}

fn uncertainty_with(rival: Candidate) -> Uncertainty? {
  best = at(1, 400, weight: 95)
  uncertainty(corner(), best.place, [rival, best])
}

test "the uncertainty leaves out the least likely 5%, and is never less than the survey's detail" {
  expect uncertainty_with(at(each(1, 2, 3, 4), 9000, weight: 5)) == 200
}

test "the uncertainty is a walk, around corners and down stairs" {
  expect uncertainty_with(at(1, 1000, weight: 6)) == 800
  expect uncertainty_with(at(2, 1000, weight: 6)) == 1600
  expect uncertainty_with(at(3, 900, weight: 6)) == 2500
}

test "a rival that's too far to walk to leaves the place unclear" {
  expect uncertainty_with(at(3, 901, weight: 6)) is none
  expect uncertainty_with(at(4, 400, weight: 6)) is none
}

test "a place that was surveyed many times doesn't outvote one that fits nearly as well" {
  best = at(1, 400, weight: 100)
  crowd = List.filled(30, best)
  expect not is_floor_clear(best, crowd + [at(3, 0, weight: 25)])
  expect is_floor_clear(best, crowd + [at(3, 0, weight: 24)])
  expect uncertainty(corner(), best.place, crowd + [at(1, 9000, weight: 25)]) is none
  expect uncertainty(corner(), best.place, crowd + [at(4, 0, weight: 25)]) is none
  expect uncertainty(corner(), best.place, crowd + [at(1, 9000, weight: 24)]) == 200
}
