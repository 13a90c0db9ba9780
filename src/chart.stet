// Where each sensor goes on a map.
import ./layout { Layout }
import ./places { Place }

// A spot has two characters and a space, so a site's map is within 80 columns. With its title, it's
// within 25 rows.
const most_columns = 26
const most_rows = 24

// A spot is three characters wide, and a character is about twice as tall as it's wide.
const spot_aspect = 1.5

// `spots` has the spot of each sensor. They're numbered row by row from the top left.
pub data Chart { columns: Int, rows: Int, spots: List<Int> }

pub fn Chart.of(layout: Layout) -> Chart {
  match layout {
    :grid(columns, rows) => Chart {
      columns,
      rows,
      spots: List.filled_by(layout.members(), id => id),
    }
    :site(site) => to_scale(site.sensors.values())
  }
}

// North is up, and the map is as large as fits.
fn to_scale(places: [Place]) -> Chart {
  // The quarters keep the widest site from overflowing.
  across = offsets(places.map(place => place.x / 4.0))
  down = offsets(places.map(place => -place.y / 4.0 * spot_aspect))
  spot_width = max(largest(across) / F64(most_columns - 1), largest(down) / F64(most_rows - 1))
  if spot_width == 0.0 {
    return Chart { columns: 1, rows: 1, spots: places.map(_ => 0) }
  }

  xs = across.map(offset => (offset / spot_width).round().to_int_clamped(0, most_columns - 1))
  ys = down.map(offset => (offset / spot_width).round().to_int_clamped(0, most_rows - 1))
  (columns, rows) = (largest(xs) + 1, largest(ys) + 1)
  Chart { columns, rows, spots: List.filled_by(places.size, id => ys[id] * columns + xs[id]) }
}

fn offsets(values: [F64]) -> List<F64> {
  least = values.min() else panic("a site has a sensor")
  values.map(value => value - least)
}

fn largest<T: Ordered + Plain>(values: [T]) -> T { values.max() else panic("a site has a sensor") }
