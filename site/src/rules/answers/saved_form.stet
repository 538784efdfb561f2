// How the answers are saved, which is flatter than their types. A new answer in OwnAnswers, Sky or
// Terms needs nothing here. A new member of a type that has a stand-in has to be added to that too.
part of answers

// These are the watering's names. A rain's date has others, in SavedRain.
pub EnteredDate is Json {
  counted as "watered_on"
  refused as "refused_watering"
}

pub OwnAnswers is Json
pub Sky is Json
pub Terms is Json

data SavedRain { id: Int, date: Date?, inches: Inches? = none, refused_date: Date? = none }

data SavedField {
  own: Flat<OwnAnswers>,
  has_checked_rain: Bool = false,
  used_elsewhere: Hundredths = 0,
}

data SavedShared { sky: Flat<Sky>, terms: Terms = Terms {}, allotment: AcreFeet? = none }

data SavedAnswers {
  own: Flat<OwnAnswers>,
  sky: Flat<Sky>,
  terms: Flat<Terms>,
  allotment: AcreFeet? = none,
}

pub SavedRain is Json
pub SavedField is Json
pub SavedShared is Json

// See older_saves/ for the order that was once saved here.
pub SavedAnswers is Json { removed = ["placed"] }

pub Rain is StandIn {
  fn stand_in(self) -> SavedRain {
    SavedRain { id: @id, date: @date.counted, inches: @inches, refused_date: @date.refused }
  }

  fn from_stand_in(take saved: SavedRain) -> Rain? {
    date = EnteredDate { counted: saved.date, refused: saved.refused_date }
    Rain { id: saved.id, date, inches: saved.inches }
  }
}

pub Field is StandIn {
  fn stand_in(self) -> SavedField {
    SavedField {
      own: Flat(@own),
      has_checked_rain: @has_checked_rain,
      used_elsewhere: @used_elsewhere,
    }
  }

  fn from_stand_in(take saved: SavedField) -> Field? {
    SavedField { own, has_checked_rain, used_elsewhere } = take saved
    Field { own: own.value, has_checked_rain, used_elsewhere }
  }
}

pub Shared is StandIn {
  fn stand_in(self) -> SavedShared {
    SavedShared { sky: Flat(@sky), terms: @terms, allotment: @allotment }
  }

  fn from_stand_in(take saved: SavedShared) -> Shared? {
    SavedShared { sky, terms, allotment } = take saved
    Shared { sky: sky.value, terms, allotment }
  }
}

pub Answers is StandIn {
  fn stand_in(self) -> SavedAnswers {
    SavedAnswers { own: Flat(@own), sky: Flat(@sky), terms: Flat(@terms), allotment: @allotment }
  }

  fn from_stand_in(take saved: SavedAnswers) -> Answers? {
    SavedAnswers { own, sky, terms, allotment } = take saved
    Answers { own: own.value, sky: sky.value, terms: terms.value, allotment }
  }
}
