// How the answers are saved. Their parts are flattened into one object, and an EnteredDate is two
// members of it. A new answer in OwnAnswers, Sky or Terms needs nothing here, unless it's such a
// date. A new member of a type that has a stand-in has to be added to that too.
part of answers

// Its date is saved by SavedOwn.
pub OwnAnswers is Json { skip watered_on }
pub Sky is Json
pub Terms is Json

data SavedRain { id: Int, date: Date?, inches: Inches? = none, refused_date: Date? = none }
data SavedOwn { rest: Flat<OwnAnswers>, watered_on: Date? = none, refused_watering: Date? = none }

data SavedField {
  own: Flat<SavedOwn>,
  has_checked_rain: Bool = false,
  used_elsewhere: Hundredths = 0,
}

data SavedShared { sky: Flat<Sky>, terms: Terms = Terms {}, allotment: AcreFeet? = none }

data SavedAnswers {
  own: Flat<SavedOwn>,
  sky: Flat<Sky>,
  terms: Flat<Terms>,
  allotment: AcreFeet? = none,
}

pub SavedRain is Json
pub SavedOwn is Json
pub SavedField is Json
pub SavedShared is Json

// See older_saves/ for the order that was once saved here.
pub SavedAnswers is Json { removed = ["placed"] }

fn SavedOwn.new(own: OwnAnswers) -> SavedOwn {
  SavedOwn {
    rest: Flat(own),
    watered_on: own.watered_on.counted,
    refused_watering: own.watered_on.refused,
  }
}

fn SavedOwn.opened(take self) -> OwnAnswers {
  watered_on = EnteredDate { counted: @watered_on, refused: @refused_watering }
  OwnAnswers { ..@rest.value, watered_on }
}

pub Rain is StandIn {
  fn stand_in(self) -> SavedRain {
    SavedRain { id: @id, date: @date.counted, inches: @inches, refused_date: @date.refused }
  }

  fn from_stand_in(take saved: SavedRain) -> Rain? {
    date = EnteredDate { counted: saved.date, refused: saved.refused_date }
    Rain { id: saved.id, date, inches: saved.inches }
  }
}

pub Field is StandIn {
  fn stand_in(self) -> SavedField {
    SavedField {
      own: Flat(SavedOwn(@own)),
      has_checked_rain: @has_checked_rain,
      used_elsewhere: @used_elsewhere,
    }
  }

  fn from_stand_in(take saved: SavedField) -> Field? {
    SavedField { own, has_checked_rain, used_elsewhere } = take saved
    Field { own: own.value.opened(), has_checked_rain, used_elsewhere }
  }
}

pub Shared is StandIn {
  fn stand_in(self) -> SavedShared {
    SavedShared { sky: Flat(@sky), terms: @terms, allotment: @allotment }
  }

  fn from_stand_in(take saved: SavedShared) -> Shared? {
    SavedShared { sky, terms, allotment } = take saved
    Shared { sky: sky.value, terms, allotment }
  }
}

pub Answers is StandIn {
  fn stand_in(self) -> SavedAnswers {
    SavedAnswers {
      own: Flat(SavedOwn(@own)),
      sky: Flat(@sky),
      terms: Flat(@terms),
      allotment: @allotment,
    }
  }

  fn from_stand_in(take saved: SavedAnswers) -> Answers? {
    SavedAnswers { own, sky, terms, allotment } = take saved
    Answers { own: own.value.opened(), sky: sky.value, terms: terms.value, allotment }
  }
}
