import ./samples { stormy, traced }

test "the totals are those of the run's trace" {
  scenario = stormy(each(1..6))
  record = Record.of(scenario)
  lines = traced(scenario).lines
  expect record.sent == lines.count(line => line.contains(" sends "))
  expect record.heard == lines.count(line => line.contains(", who "))
  expect record.collisions == lines.count(line => line.ends_with(" hears a collision"))
  expect record.resets == lines.count(line => line.ends_with(" resets"))
  expect record.is_settled and lines[lines.size - 1].starts_with("slot {record.slots}: ")

  // No two of them could be swapped unnoticed.
  expect Set.of([0, record.sent, record.heard, record.collisions, record.resets]).size == 5
}

fn expect_traced(milestones: [Milestone], change: Size, lines: [Text]) {
  expect milestones.size == lines.size
  for at, Milestone { slot, sensor, step, ballot, channel } in milestones {
    action = match step {
      :proposed => "proposes prepare"
      :opened_acceptance => "offers accept"
      :decided(_) => "decides accept"
    }

    (start, bitmap) = lines[at].cut_text(" voters=")
    expect start
      == "slot {slot}: sensor {sensor} {action} change={change} ballot={ballot} channel={channel}"
    if step is :decided(bits) { expect bitmap?.count("1") == bits }
  }
}

test "each change's milestones are those of the run's trace" {
  scenario = stormy(each(1..6))
  record = Record.of(scenario)
  expect record.changes.size == 2
  for change, progress in record.changes {
    lines = traced(scenario).lines.filter(line => line.contains(" change={change} "))
    openings = lines.filter(line => line.contains(" proposes ") or line.contains(" offers "))
    expect_traced(progress.openings, change, openings)
    expect_traced(progress.decisions, change, lines.filter(line => line.contains(" decides ")))
    expect progress.decisions.size == 11
  }
}
