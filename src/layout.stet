// Which sensors a field has, and where they stand.
import random { Rng }
import ./numbers { Positive }
import ./places { Place }
import ./site { Site }
import ./voters { SensorId }

pub type Layout =
  | grid(columns: Positive, rows: Positive)  // Numbered row by row. Distances are in grid steps.
  | site(Site)                               // Distances are in meters.

const max_displacement = 0.25  // From a sensor's grid point, along each axis.

// What the claims mean by the whole field, apart from how the code counts it.
pub spec fn Layout.full_membership(self) -> Int {
  match self {
    :grid(columns, rows) => columns * rows
    :site(site) => site.sensors.size
  }
}

pub fn Layout.members(self) -> Size {
  claim result == @full_membership()

  match self {
    :grid(columns, rows) => columns * rows
    :site(site) => site.sensors.size
  }
}

// What reports and traces call a sensor.
pub fn Layout.name(self, id: SensorId) -> Text {
  match self {
    :grid(_, _) => "{id}"
    :site(site) => site.sensors.key_at(id)
  }
}

pub fn Layout.named(self, name: Str) -> SensorId? {
  match self {
    :grid(_, _) => none
    :site(site) => try site.sensors.position(name)
  }
}

pub fn Layout.places(self, edit rng: Rng) -> List<Place> {
  match self {
    :grid(columns, _) => List.filled_by(@members(), id => {
      Place(displaced(id % columns, edit rng), displaced(id / columns, edit rng))
    })
    :site(site) => site.sensors.values()
  }
}

// Two sensors that are closer than this count as this far apart.
pub fn Layout.least_distance(self) -> F64 {
  match self {
    :grid(_, _) => 0.0
    :site(_) => 1.0
  }
}

fn displaced(grid_line: Int, edit rng: Rng) -> F64 {
  F64(grid_line) + max_displacement * (2.0 * rng.float() - 1.0)
}
