fn move(from: Size, to: Size, length: Length) -> Move {
  Move { from, to, leg: Leg { kind: :ramp, number: 1, direction: :towards_to, floor: 0, length } }
}

fn exit_at(junction: Size, id: ExitId) -> Exit { Exit { id, junction, is_step_free: false } }

test "a signpost points along the shortest route, and never against a move" {
  moves = [move(0, 1, 5), move(1, 2, 5), move(0, 2, 11), move(2, 0, 1), move(2, 3, 1)]
  expect Moves(4, moves).signposts_to([exit_at(2, id: 7)]).posts == [
    Signpost { exit: 7, walk: 10, next: moves[0] },
    Signpost { exit: 7, walk: 5, next: moves[1] },
    Signpost { exit: 7, walk: 0, next: none },
    none,
  ]
}

test "each junction gets its own nearest exit, and the first of those that share a junction" {
  moves = Moves(4, [move(1, 0, 5), move(1, 2, 2), move(2, 1, 2), move(2, 3, 4)])
  found = moves.signposts_to([exit_at(0, id: 9), exit_at(3, id: 8), exit_at(3, id: 7)])
  expect found.posts.map(it => it?.exit) == [9, 9, 8, 8]
}

test "there are no signposts if there are no exits" {
  expect Moves(2, [move(0, 1, 5)]).signposts_to([]).posts == [none, none]
}
