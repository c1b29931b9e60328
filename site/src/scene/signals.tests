import ../valley { Valley }

test "each swap is signaled where two teams have stopped, and each signal fades away" {
  var valley = Valley(1), signaled = 0
  swaps_before = valley.world.service.swaps
  for _ in 0..600 {
    valley.advance(0.1)
    expect valley.scenery.signals.all(signal => signal.age < lifetime_seconds)
    for signal in valley.scenery.signals {
      if signal.words != "swap" or signal.age > 0 { continue }
      signaled += 1
      stopped = valley.world.service.teams
        .filter(team => team.halt_left > 0)
        .filter_map(team => valley.scenery.troupe.crews.get(team.id)?.musher.at)
      expect stopped.count(at => (at - signal.at).length() < 9) >= 2
    }
  }

  expect signaled == valley.world.service.swaps - swaps_before > 0
}
