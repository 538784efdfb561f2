// The questions about what's in the ground.
import ../pictures/plants { CropPortrait }
import ../pictures/soil { SoilPatch }
import ../rules/agronomy { Crop, Soil, Stage }
import ../session
import ./parts { Choice, Choices, Question }

table soil_hint(soil: Soil) -> Str {
  :sand       => "Loose and gritty. Includes loamy sand."
  :sandy_loam => "Gritty, but it holds together when moist."
  :loam       => "Soft and crumbly. Includes silt loam."
  :clay       => "Sticky, and cracks when dry. Includes clay loam."
}

// The four stages, as a grower of that crop would name them.
table stage_names(crop: Crop) -> [Str; 4] {
  :alfalfa  => ["Just cut", "Regrowing", "Full cover", "In bloom"]
  :corn     => ["Seedling", "Waist high", "Tassel to milk", "Dented"]
  :cotton   => ["Seedling", "Squaring", "In bloom", "Bolls opening"]
  :grain    => ["Tillering", "Jointing", "Heading", "Ripening"]
  :tomatoes => ["Transplanted", "Flowering", "Fruit sizing", "Ripening"]
  :potatoes => ["Emerging", "Setting tubers", "Bulking", "Vines yellowing"]
  :pasture  => ["Greening up", "Regrowing", "Full cover", "Late season"]
  :orchard  => ["Leafing out", "Fruit set", "Full canopy", "After harvest"]
}

pub view SoilQuestion() {
  <Question
    title="What's the soil like?"
    lead="Soil sets how much water the field can store. Rub a moist pinch between your fingers."
  >
    <Choices legend="Soil">
      for soil in Soil.all {
        <Choice
          group="soil"
          label={soil.label}
          hint={soil_hint(soil)}
          is_chosen={session.given.own.soil == soil}
          on.choose={session.answer(it => it.own.soil = soil)}
        >
          <SoilPatch soil={soil}/>
        </Choice>
      }
    </Choices>
  </Question>
}

pub view CropQuestion() {
  fn set_crop(crop: Crop) {
    today = session.read_today()
    session.answer(it => it.set_crop(crop, today))
  }

  fn set_stage(stage: Stage) {
    today = session.read_today()
    session.answer_on(
      (farm, field) => farm.fields[field].own.crop,
      it => it.set_stage(stage, today),
    )
  }

  <Question
    title="What's growing?"
    lead="The crop and its stage set how deep the roots reach, and how fast they drink."
  >
    <Choices legend="Crop">
      for crop in Crop.all {
        <Choice
          group="crop"
          label={crop.label}
          is_chosen={session.given.own.crop == crop}
          on.choose={set_crop(crop)}
        >
          <CropPortrait crop={crop}/>
        </Choice>
      }
    </Choices>
    if session.given.own.crop is some(crop) {
      <Choices legend="How far along is it?">
        for stage in Stage.all {
          <Choice
            group="stage"
            label={stage_names(crop)[Int(stage)]}
            is_chosen={session.given.own.stage == stage}
            on.choose={set_stage(stage)}
          />
        }
      </Choices>
    }
  </Question>
}
