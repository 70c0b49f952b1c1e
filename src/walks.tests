import ./helpers { place_in }
import ./passages { max_length }
import ./plans { Junction, Link, Short, chain, plain_walks, plan_of, unreachable }
import ./vicinity { Vicinity }
import ./walkways { Walkways }

test "a walk between two places is the shortest there is, even against a one-way" (
  lengths: [Short; 4],
  more: List<Link>,
  start_along: Short,
  end_along: Short,
) {
  passages = chain(lengths) + more
  walkways = Walkways.of(plan_of(passages, Set.of([Junction(0)])))
  for start_id, start_corridor in walkways.corridors {
    start = place_in(walkways, start_id, start_along % (start_corridor.length + 1))
    to_junctions = plain_walks(passages, passages[start_id], start.along, obeys_one_ways: false)
    ends = walkways.corridors.map((id, it) => place_in(walkways, id, end_along % (it.length + 1)))
    for index, walk in shortest_walks(walkways.passages, start, ends) {
      end = ends[index]
      passage = passages[end.corridor.id]
      direct = if end.corridor.id == start_id {
        (end.along - start.along).abs()
      } else {
        unreachable
      }

      by_from = to_junctions[passage.from] + end.along
      by_to = to_junctions[passage.to] + passage.length - end.along
      expect walk == min(direct, min(by_from, by_to))

      // Alone, it may need no search.
      expect shortest_walks(walkways.passages, start, [end]) == [walk]
    }
  }
}

test "there's no walk between passages that aren't joined" {
  passages = [Link { from: 0, to: 2, length: 9 }, Link { from: 1, to: 3, length: 9 }]
  walkways = Walkways.of(plan_of(passages, Set.of([Junction(0), 1, 4])))
  expect shortest_walks(walkways.passages, place_in(walkways, 0, 1), [
    place_in(walkways, 1, 1),
    place_in(walkways, 0, 9),
  ]) == [none, 8]
  expect not Vicinity(walkways.passages, place_in(walkways, 0, 1), max_length)
    .has(place_in(walkways, 1, 1))
}
