// Which sensors a field has, and where they stand.
import random { Rng }
import ./places { Place }

pub type Positive = Int where it >= 1

pub type Layout =
  | grid(columns: Positive, rows: Positive)  // Numbered row by row. Distances are in grid steps.

const max_displacement = 0.25  // From a sensor's grid point, along each axis.

// What the claims mean by the whole field, apart from how the code counts it.
pub spec fn Layout.full_membership(self) -> Int {
  match self {
    :grid(columns, rows) => columns * rows
  }
}

pub fn Layout.members(self) -> Size {
  claim result == @full_membership()

  match self {
    :grid(columns, rows) => columns * rows
  }
}

pub fn Layout.places(self, edit rng: Rng) -> List<Place> {
  match self {
    :grid(columns, _) => List.filled_by(@members(), id => Place {
      x: displaced(id % columns, edit rng),
      y: displaced(id / columns, edit rng),
    })
  }
}

fn displaced(grid_line: Int, edit rng: Rng) -> F64 {
  F64(grid_line) + max_displacement * (2.0 * rng.float() - 1.0)
}
