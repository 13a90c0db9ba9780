import ./samples { calm_site }

fn rivals(change: Str) -> List<(SensorId, Channel)> {
  proposals = Proposals.read(change) else panic("the change is well formed")
  layout = calm_site("ford,0,0 hide,1,0 Hide,2,0", 5.0).field.layout
  proposals.contest(layout).rivals.into_list()
}

test "a change takes names and numbers, in the order given" {
  expect rivals("Hide:11,0:12,hide:13") == [(2, 11), (0, 12), (1, 13)]
}

test "a change can't list a sensor twice, however it's written" {
  expect Proposals.read(each("hide:1,hide:2", "1:1,01:2")) is none
  expect rivals(each("hide:15,1:20", "1:15,0:9,hide:15")) fails :listed_twice("hide")
}

test "a sensor that isn't there is refused" {
  expect rivals("Ford:1") fails :no_such_name("Ford")
  expect rivals("3:1") fails :no_such_number(3, 2)
  expect Label.name("ford").sensor(:grid(2, 2)) fails :no_such_name("ford")
}

test "a label alone is a name or any integer from 0" {
  expect Label.read("cam-1") == :name("cam-1") and Label.read("+03") == :number(3)
  expect Label.read(each("", "-1", "1a", "a b", "1.0")) is none
}

test "only a label that stands alone may have a sign" {
  (signed, id) = each(("+4", 4), ("-0", 0))
  expect Label.read(signed) == :number(id)
  expect Proposals.read("{signed}:15") is none and PlannedUpdate.read("{signed}@15") is none
}

test "an update is a sensor and a slot of 1 or more" {
  expect PlannedUpdate.read("cam-1@40") == PlannedUpdate { label: :name("cam-1"), slot: 40 }
  expect PlannedUpdate.read("0@9223372036854775807")
    == PlannedUpdate { label: :number(0), slot: Int.max_value() }
  malformed = each(
    "",
    "5",
    "5@",
    "@5",
    "5@0",
    "5@-1",
    "-1@5",
    "5@1.5",
    "5@1@2",
    "5:1",
    "5@9223372036854775808",
  )
  expect PlannedUpdate.read(malformed) is none
}
