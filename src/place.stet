// A corridor, and a place on one. Distances are in centimetres, and are always measured along the
// walkways.
import ./passages { Floor, Length, max_length }
import ./signposts { Direction }

pub type CorridorId = u16
pub type Along = Int where 0 <= it <= max_length

// `from` and `to` are positions in the plan's list of junctions.
pub data Corridor { id: CorridorId, floor: Floor, from: Size, to: Size, length: Length }

// `along` is measured from the corridor's `from` end.
pub type Place { pub readonly corridor: Corridor, pub readonly along: Along }
  claim @along <= @corridor.length

pub fn Place.new(corridor: Corridor, along: Along) -> Place {
  proved require along <= corridor.length

  Place { corridor, along }
}

// The corridor's two junctions, each with the walk to it.
pub fn Place.ends(self) -> [(Size, Along); 2] {
  [(@corridor.from, @along), (@corridor.to, @corridor.length - @along)]
}

// The junction at the end of the corridor that's in a direction, and the walk to it.
pub fn Place.end(self, direction: Direction) -> (Size, Along) {
  [back, ahead] = @ends()
  match direction {
    :towards_to => ahead
    :towards_from => back
  }
}
