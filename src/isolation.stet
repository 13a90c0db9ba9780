// Why a sensor that's cut off never decides. With no fading, a voter's bit can only travel along
// links, so it never gets into a region that no link enters. None of this is compiled.
part of simulation

// Nothing fades, and no sensor in the region is linked to a living one outside it.
spec fn is_sealed(region: SpecSet<SensorId>, scenario: Scenario, radio: Radio) -> Bool {
  radio.field.fading == 0.0 and every inside: SensorId {
    every other: SensorId {
      if region.has(inside) and radio.is_linked(inside, other) and not scenario.dead.has(other) {
        region.has(other)
      }
    }
  }
}

spec fn has_only_own_bits(region: SpecSet<SensorId>, sensors: [Sensor]) -> Bool {
  every id, sensor in sensors {
    every voter: SensorId {
      if region.has(id) and sensor.has_bit(voter) { region.has(voter) }
    }
  }
}

// The packet has no bit that a sealed region around its sender shouldn't have.
spec fn is_local(packet: Packet, sender: SensorId, scenario: Scenario, radio: Radio) -> Bool {
  every region: SpecSet<SensorId> {
    every voter: SensorId {
      if is_sealed(region, scenario, radio) and region.has(sender) and packet.voters.has(voter) {
        region.has(voter)
      }
    }
  }
}

spec fn Simulation.has_local_air(self, on_air: [Size?]) -> Bool {
  every sender, slot in on_air {
    if slot is some(position) {
      position < @network.air.size
        and not @scenario.dead.has(sender)
        and is_local(@network.air[position], sender, @scenario, @radio)
    }
  }
}

// A group is such a region, so with no fading, a sensor outside a majority group never decides.
pub proof fn a_minority_never_decides(
  simulation: Simulation,
  region: SpecSet<SensorId>,
  id: SensorId,
) {
  require id < simulation.network.sensors.size, region.has(id)
  require is_sealed(region, simulation.scenario, simulation.radio)
  require 2 * range_list(0, simulation.network.sensors.size).count(other => region.has(other))
    <= simulation.network.sensors.size
  claim simulation.network.sensors[id].decisions.size == 0

  if simulation.network.sensors[id].decisions.first() is some(decision) {
    prove every voter: SensorId {
      if decision.voters.has(voter) { simulation.network.sensors[id].has_bit(voter) }
    }

    prove decision.voters.is_majority()
  }
}
