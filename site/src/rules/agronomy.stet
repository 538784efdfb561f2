// Typical figures for soils, crops and weather. The crops follow the method of FAO paper 56, and
// the soils are the four groups in the NRCS guide to judging moisture by feel.
import json { Json }
import ./balance { Depth, RootZone }

pub type Percent = Int where 0 <= it <= 100
pub type Efficiency = Int where 1 <= it <= 100

// `holds` is the water that roots can draw from one foot of the soil.
pub table Soil | label: Str   | holds: Depth {
  sand         | "Sand"       | 900
  sandy_loam   | "Sandy loam" | 1500
  loam         | "Loam"       | 1800
  clay         | "Clay"       | 2000
}

// `can_spare` is how much of a full root zone the crop can use before it suffers.
pub table Crop | label: Str        | root_inches: Int | can_spare: Percent {
  alfalfa      | "Alfalfa"         | 60               | 55
  corn         | "Corn"            | 48               | 50
  cotton       | "Cotton"          | 48               | 60
  grain        | "Wheat or barley" | 42               | 55
  tomatoes     | "Tomatoes"        | 36               | 40
  potatoes     | "Potatoes"        | 24               | 35
  pasture      | "Pasture"         | 30               | 55
  orchard      | "Orchard"         | 54               | 50
}

// `rooted` is how much of its full depth an annual crop's roots have reached.
pub table Stage | rooted: Percent {
  early         | 35
  growing       | 70
  peak          | 100
  late          | 100
}

// `grass_use` is the reference evapotranspiration: what a well-watered lawn would use in a day.
pub table Weather | label: Str | grass_use: Depth {
  cool            | "Cool"     | 120
  mild            | "Mild"     | 180
  warm            | "Warm"     | 250
  hot             | "Hot"      | 320
}

// `efficiency` is the percentage of the ordered water that ends up among the roots.
pub table Method | label: Str      | efficiency: Efficiency {
  furrows        | "Furrows"       | 60
  borders        | "Border strips" | 70
  sprinklers     | "Sprinklers"    | 75
  basins         | "Level basins"  | 80
}

pub Soil is Json
pub Crop is Json
pub Stage is Json
pub Weather is Json
pub Method is Json

// What the crop uses, as a percentage of what grass would.
table coefficient(crop: Crop, stage: Stage) -> Int {
  :alfalfa               | :peak    => 120
  :alfalfa               | :late    => 115
  :corn                  | :peak    => 120
  :corn                  | :late    => 60
  :grain                 | :late    => 40
  :pasture or :orchard   | :growing => 70
  :pasture or :orchard   | :peak    => 95
  :potatoes or :tomatoes | :early   => 50
  _                      | :early   => 40
  _                      | :growing => 80
  _                      | :peak    => 115
  _                      | :late    => 75
}

// A perennial keeps its roots from year to year.
pub fn root_inches(crop: Crop, stage: Stage) -> Int {
  if crop is :alfalfa | :pasture | :orchard { return crop.root_inches }
  crop.root_inches * stage.rooted / 100
}

pub fn root_zone(soil: Soil, crop: Crop, stage: Stage) -> RootZone {
  capacity = soil.holds * root_inches(crop, stage) / 12
  RootZone { capacity, stress_line: capacity * (100 - crop.can_spare) / 100 }
}

pub fn daily_demand(crop: Crop, stage: Stage, weather: Weather) -> Depth {
  weather.grass_use * coefficient(crop, stage) / 100
}
