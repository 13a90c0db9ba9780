// Tells the story of one run.
import ./layout { Layout }
import ./maps
import ./record { Milestone, Progress, Record }
import ./scenario { Scenario }
import ./voters { SensorId, least_majority }

const most_listed = 10

pub fn describe(scenario: Scenario, record: Record, map_count: Size) -> Text {
  layout = scenario.field.layout
  drawings = maps.draw(scenario, record, map_count)
  var paragraphs: List<Text> = [introduction(layout, record.mean_neighbors) + "\n"]
  for change, progress in record.changes {
    heading = "Change {change}: {verdict(progress, scenario.field.members())}\n"
    paragraphs.push(heading + timeline(progress, layout) + drawings[change])
  }

  if drawings.any(drawing => not drawing.is_empty()) { paragraphs.push(maps.legend) }
  holdups = abstentions(record, layout) + still_waiting(record.waiting, layout)
  paragraphs.push(holdups + conclusion(scenario, record))
  paragraphs.join("\n")
}

pub fn introduction(layout: Layout, mean_neighbors: F64) -> Text {
  location = match layout {
    :grid(columns, rows) => "in a field of {columns} by {rows}"
    :site(_) => "at the site"
  }

  "{layout.members().with_noun("sensor", "sensors")} {location}, "
    + "with {mean_neighbors.to_fixed(1)} neighbors on average. "
    + "A majority is {least_majority(layout.members()).with_commas()}."
}

// The first decision can speak for the rest, since Network is proved to keep them the same.
fn verdict(progress: Progress, members: Size) -> Text {
  first = progress.decisions.first() else return "undecided"
  "channel {first.channel}, decided by {progress.decisions.size.with_commas()} of {members.with_commas()}"
}

// Lists each ballot's phases, and the first and last decisions.
fn timeline(progress: Progress, layout: Layout) -> Text {
  var milestones = progress.openings + progress.decisions.first_items(1)
  if progress.decisions.size > 1 { milestones.extend(progress.decisions.last_items(1)) }
  milestones.sort_by(milestone => milestone.slot)

  var lines = ""
  for milestone in milestones {
    slot = "{milestone.slot}".pad_start(4)
    lines.add("  slot {slot}  sensor {layout.name(milestone.sensor)} {action(milestone)}\n")
  }

  lines
}

fn action(milestone: Milestone) -> Text {
  Milestone { step, ballot, channel, .. } = milestone
  match step {
    :proposed => "starts ballot {ballot} for channel {channel}"
    :opened_acceptance => "has a majority of promises for {ballot}, and offers channel {channel}"
    :decided(bits) =>
      "decides channel {channel} on {bits.with_noun("acceptance", "acceptances")} of {ballot}"
  }
}

fn abstentions(record: Record, layout: Layout) -> Text {
  var lines = ""
  for change, progress in record.changes {
    if progress.abstaining.is_empty() { continue }
    is_stalled = progress.is_stalled(record.living, layout.members())
    remark = if is_stalled { " The other living sensors are no majority." } else { "" }
    lines.add("Abstaining from change {change}: {listing(progress.abstaining, layout)}.{remark}\n")
  }

  lines
}

fn still_waiting(waiting: [SensorId], layout: Layout) -> Text {
  if waiting.is_empty() { "" } else { "Still waiting: {listing(waiting, layout)}.\n" }
}

fn listing(ids: [SensorId], layout: Layout) -> Text {
  listed = ids.first_items(most_listed).map(id => layout.name(id))
  unlisted = ids.size - listed.size
  rest = if unlisted > 0 { " and {unlisted.with_commas()} more" } else { "" }
  "{listed.join(", ")}{rest}"
}

fn conclusion(scenario: Scenario, record: Record) -> Text {
  outcome = if record.is_settled { "Settled in" } else { "Not settled after" }
  updates = if scenario.updates.is_empty() {
    ""
  } else {
    ", {record.updates.with_noun("update", "updates")}"
  }

  "{outcome} {record.slots.with_noun("slot", "slots")}: "
    + "{record.sent.with_noun("packet", "packets")} sent, "
    + "{record.heard.with_noun("reception", "receptions")}, "
    + "{record.collisions.with_noun("collision", "collisions")}, "
    + "{record.resets.with_noun("reset", "resets")}{updates}."
}
