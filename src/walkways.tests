import json
import ./plan { ExitEntry }
import ./plans { changed, longest_corridors, small_plan }

test "a plan that makes no sense is refused" {
  expect changed(`"name": "end"`, `"name": "west"`) fails PlanError.repeated_junction("west")
  expect changed(`"id": 3`, `"id": 1`) fails PlanError.repeated_corridor(1)
  expect changed(`"id": 2, "at"`, `"id": 1, "at"`) fails PlanError.repeated_exit(1)
  expect changed(`"to": "end"`, `"to": "x"`) fails PlanError.unknown_junction("x")
  expect changed(`"to": "below"`, `"to": "x"`) fails PlanError.unknown_junction("x")
  expect changed(`"at": "east"`, `"at": "x"`) fails PlanError.unknown_junction("x")
  expect changed(`"to": "end"`, `"to": "east"`) fails PlanError.corridor_changes_floor(3)
  expect changed(`"to": "below"`, `"to": "east"`) fails PlanError.no_way_out("below")
}

test "a plan is refused if a junction's only way out is against a one-way" {
  expect changed("1500", `1500, "one_way": true`) fails PlanError.no_way_out("below")
}

test "stairs have one of four kinds, and are plain stairs if they don't say" {
  expect json.decode_strict<Plan>(small_plan).stairs[0].kind == :stairs
  for kind in ["stairs", "escalator", "lift", "ramp"] {
    plan = json.decode_strict<Plan>(small_plan.replace("1500", "1500, \"kind\": \"{kind}\""))
    expect plan.stairs[0].kind.name == kind
  }

  expect changed(
    "1500",
    each(`1500, "kind": "slide"`, `1500, "kind": "corridor"`),
  ) fails json.Error { .. }
}

test "an exit is step-free only if it says so" {
  walkways = changed(`"at": "east"`, `"at": "east", "step_free": true`)
  expect walkways.exits.map(it => it.is_step_free) == [false, true]
}

test "a plan may have 65,535 stairs, and no more" {
  var plan = json.decode_strict<Plan>(small_plan)
  plan.stairs = List.filled(65_535, plan.stairs[0])
  _ = Walkways.of(plan)
  plan.stairs.push(plan.stairs[0])
  expect Walkways.of(plan) fails PlanError.too_many_stairs
}

test "a walk that wouldn't fit in a reply is refused" {
  expect Walkways.of(longest_corridors([
    ExitEntry { id: 1, at: "0" },
  ])) fails PlanError.too_far_from_exit("4294")
}
