// The walkways as a survey file gives them, and the reasons for which they may be refused.
import json { Json }
import ./passages { Floor, Length, Passage }
import ./place { Corridor, CorridorId }
import ./signposts { Exit, ExitId, LegKind, Move }

// A reply has 16 bits for the stairs' place in the plan's list, which counts from 1.
pub const max_stairs = 0xffff

pub table StairsKind | leg_kind: LegKind {
  stairs             | :stairs
  escalator          | :escalator
  lift               | :lift
  ramp               | :ramp
}

pub data JunctionEntry { name: Text, floor: Floor }
pub data CorridorEntry { id: CorridorId, from: Text, to: Text, length_cm: Length }

pub data StairsEntry {
  from: Text,
  to: Text,
  length_cm: Length,
  kind: StairsKind = :stairs,
  one_way: Bool = false,
}

pub data ExitEntry { id: ExitId, at: Text, step_free: Bool = false }

// Nothing in a plan has been checked yet, but for each field's range.
pub data Plan is Json {
  junctions: List<JunctionEntry>,
  corridors: List<CorridorEntry>,
  stairs: List<StairsEntry> = [],
  exits: List<ExitEntry>,
}

pub type PlanError =
  | repeated_junction(Text)
  | repeated_corridor(CorridorId)
  | repeated_exit(ExitId)
  | unknown_junction(Text)
  | corridor_changes_floor(CorridorId)
  | too_many_stairs
  | no_way_out(Text)
  | too_far_from_exit(Text)

PlanError is Shown {
  fn text(self) -> LogLine {
    match self {
      :repeated_junction(name) => "two junctions are named {name}"
      :repeated_corridor(id) => "two corridors have the id {id}"
      :repeated_exit(id) => "two exits have the id {id}"
      :unknown_junction(name) => "there's no junction named {name}"
      :corridor_changes_floor(id) => "the ends of corridor {id} are on different floors"
      :too_many_stairs => "there are over {max_stairs} stairs"
      :no_way_out(name) => "no exit can be reached from junction {name}"
      :too_far_from_exit(name) => "junction {name} is too far from an exit for a reply to say"
    }
  }
}

// The spec functions from here on say what a plan means, for the claims that it's loaded truly.
pub spec fn Plan.is_named(self, junction: Size, name: Text) -> Bool {
  junction < @junctions.size and @junctions[junction].name == name
}

pub spec fn Plan.has_corridors(self, corridors: [Corridor]) -> Bool {
  corridors.size == @corridors.size and every i, it in corridors { @is_corridor(@corridors[i], it) }
}

pub spec fn Plan.is_corridor(self, entry: CorridorEntry, it: Corridor) -> Bool {
  it.id == entry.id
    and it.length == entry.length_cm
    and @is_named(it.from, entry.from)
    and @is_named(it.to, entry.to)
    and it.floor == @junctions[it.from].floor
    and it.floor == @junctions[it.to].floor
}

pub spec fn Plan.is_passage(self, it: Passage, from: Text, to: Text, length: Length) -> Bool {
  it.length == length and @is_named(it.from, from) and @is_named(it.to, to)
}

pub spec fn StairsEntry.is_of_kind(self, kind: LegKind) -> Bool {
  match @kind {
    :stairs => kind == :stairs
    :escalator => kind == :escalator
    :lift => kind == :lift
    :ramp => kind == :ramp
  }
}

// Whether a move takes one of the plan's corridors or stairs, and not against a one-way, and its
// leg describes that truly.
pub spec fn Plan.allows(self, move: Move) -> Bool {
  any entry in @corridors { @takes_corridor(move, entry) }
    or any i, entry in @stairs { @takes_stairs(move, i + 1, entry) }
}

spec fn Plan.takes_corridor(self, move: Move, entry: CorridorEntry) -> Bool {
  move.leg.kind == :corridor
    and move.leg.number == entry.id
    and @runs_between(move, entry.from, entry.to, entry.length_cm)
}

spec fn Plan.takes_stairs(self, move: Move, number: Int, entry: StairsEntry) -> Bool {
  entry.is_of_kind(move.leg.kind)
    and move.leg.number == number
    and @runs_between(move, entry.from, entry.to, entry.length_cm)
    and not (entry.one_way and move.leg.direction == :towards_from)
}

spec fn Plan.runs_between(self, move: Move, from: Text, to: Text, length: Length) -> Bool {
  (from_end, to_end) = match move.leg.direction {
    :towards_to => (move.from, move.to)
    :towards_from => (move.to, move.from)
  }

  @is_named(from_end, from)
    and @is_named(to_end, to)
    and move.leg.floor == @junctions[move.to].floor
    and move.leg.length == length
}

pub spec fn Plan.has_exits(self, exits: [Exit]) -> Bool {
  exits.size == @exits.size
    and exits.all_distinct(it => it.id)
    and every i, it in exits { @is_exit(@exits[i], it) }
}

pub spec fn Plan.is_exit(self, entry: ExitEntry, it: Exit) -> Bool {
  it.id == entry.id and @is_named(it.junction, entry.at) and it.is_step_free == entry.step_free
}
