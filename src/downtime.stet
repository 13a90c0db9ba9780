// What it means for a sensor to be down. None of this is compiled.
part of simulation

// Each living sensor is down for the whole downtime of each of its updates, and holds no votes.
// This is true between slots, but not while one is starting.
spec fn Simulation.honors_updates(self) -> Bool {
  every update: Update {
    if @scenario.updates.has(update) and update.sensor < @power.size and update.slot <= @slot {
      @honors(update)
    }
  }
}

spec fn Simulation.honors(self, update: Update) -> Bool {
  @slot >= update.slot + @scenario.downtime or match @power[update.sensor] {
    :on => false
    :restarting(since) =>
      since >= update.slot and @network.sensors[update.sensor].held.phase == :beacon
    :dead => true
  }
}

// In the same slot, one sensor may have gone down or come back, and it has the same decisions.
spec fn Simulation.switched_only(self, past: Simulation, id: SensorId) -> Bool {
  @slot == past.slot
    and @network.differs_only_at(past.network, id)
    and identical(@network.sensors[id].decisions, past.network.sensors[id].decisions)
    and every other, power in past.power { other == id or @power[other] == power }
}

// Nothing has happened to any sensor that's down.
spec fn Simulation.ran_only_awake(self, past: Simulation) -> Bool {
  @slot == past.slot and identical(@power, past.power) and every id, sensor in @network.sensors {
    @power[id] == :on or identical(sensor, past.network.sensors[id])
  }
}
