import ../world { World }

test "every cabin has six beds, clear of its trails and of each other" {
  network = World(1).network
  for id, _ in network.cabins {
    beds = around(id, network).beds
    expect beds.size == 6
    for k, bed in beds {
      expect network.trail_near(bed, 3.5) is none and room_at(bed, beds[..k]) > 3.5
    }
  }
}

test "only towns have houses" {
  network = World(1).network
  for id, _ in network.cabins {
    houses = around(id, network).houses
    expect if towns.town_at(id) is none { houses.is_empty() } else { houses.size >= 6 }
  }
}
