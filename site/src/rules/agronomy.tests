test "tasseling corn on loam has four feet of roots, and may use half of what they reach" {
  expect root_zone(:loam, :corn, :peak) == RootZone { capacity: 7200, stress_line: 3600 }
  expect daily_demand(:corn, :peak, :warm) == 300
}

test "potatoes run short while the soil is still well over half full" {
  expect root_zone(:clay, :potatoes, :peak) == RootZone { capacity: 4000, stress_line: 2600 }
}

test "a seedling's roots are shallow, but newly cut alfalfa's aren't" {
  expect root_inches(:corn, :early) == 16
  expect root_inches(:alfalfa, :early) == 60
}

test "a full root zone carries any crop through a hot day" (soil: Soil, crop: Crop, stage: Stage) {
  zone = root_zone(soil, crop, stage)
  expect zone.capacity - daily_demand(crop, stage, :hot) >= zone.stress_line
}
