// Which living sensors can reach each other while nothing fades, and whose loss would cut others
// off.
import graph { Graph }
import ./layout { Layout }
import ./report
import ./scenario { Scenario }
import ./splits
import ./voters { SensorId, is_majority }

pub type Coverage {
  layout: Layout,
  mean_neighbors: F64,
  links: Graph,
  groups: List<Group>,  // Largest first, with ties by lowest sensor.
}

// Living sensors that are joined by chains of links, in order.
type Group = List<SensorId>

pub fn Coverage.of(scenario: Scenario) -> Coverage {
  radio = scenario.radio()
  dead = Set.of(scenario.dead)
  links = Graph.filled_by(scenario.field.members(), (edges, id) => {
    if not dead.has(id) {
      edges.add_all(radio.in_range_of(id).filter(other => not dead.has(other)))
    }
  })

  // The components come in order of their lowest sensors, and the sort is stable.
  var groups = links.connected_components().to_lists().map(ids => ids.map(id => SensorId(id)))
  groups.retain(group => not dead.has(group[0]))
  groups.sort_by(group => -group.size)
  Coverage { layout: scenario.field.layout, mean_neighbors: radio.mean_neighbors(), links, groups }
}

fn Coverage.has_majority(self) -> Bool {
  @groups.first() is some(largest) and is_majority(largest.size, @layout.members())
}

// There's a majority group, and it holds every living sensor.
pub fn Coverage.is_whole(self) -> Bool { @has_majority() and @groups.size == 1 }

pub fn Coverage.describe(self) -> Text {
  var lines: List<Text> = [report.introduction(@layout, @mean_neighbors)]
  for group in @groups {
    remark = if is_majority(group.size, @layout.members()) { ", a majority" } else { "" }
    names = group.map(id => @layout.name(id)).join(", ")
    lines.push("Group of {group.size.with_commas()}{remark}: {names}")
  }

  lines.append(if @has_majority() { @losses(@groups[0]) } else { ["No group is a majority."] })
  lines.join("\n")
}

// What the death of each of the majority's sensors alone would do.
fn Coverage.losses(self, majority: Group) -> List<Text> {
  largest_pieces = splits.largest_pieces(@links, majority[0])
  var lines = List<Text>()
  for id in majority {
    cut_off = majority.size - 1 - largest_pieces[id]
    if not is_majority(largest_pieces[id], @layout.members()) {
      lines.push("Losing {@layout.name(id)} leaves no majority.")
    } else if cut_off > 0 {
      lines.push("Losing {@layout.name(id)} cuts off {cut_off.with_noun("sensor", "sensors")}.")
    }
  }

  if lines.is_empty() { ["No single loss cuts anyone off."] } else { lines }
}
