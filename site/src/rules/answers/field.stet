// A farm keeps a Field for each of its fields, and the answers that they share just once.
part of answers

pub data Field {
  own: OwnAnswers = OwnAnswers {},
  // The rain is the farm's, but each field is asked about it when it's new or has just been
  // watered.
  has_checked_rain: Bool = false,
  // The acre-feet that other fields' deliveries have taken off the allotment.
  used_elsewhere: Hundredths = 0,
}

pub data Shared { sky: Sky, terms: Terms, allotment: AcreFeet? }

pub fn Field.new(given: Answers) -> Field {
  Field { own: given.own, has_checked_rain: given.sky.rain_checked_on is not none }
}

pub fn Shared.new(given: Answers) -> Shared {
  Shared { sky: given.sky, terms: given.terms, allotment: given.allotment }
}

pub fn Field.answers(self, shared: Shared) -> Answers {
  rain_checked_on = if @has_checked_rain { shared.sky.rain_checked_on } else { none }
  Answers {
    own: @own,
    sky: Sky { ..shared.sky, rain_checked_on },
    terms: shared.terms,
    allotment: shared.allotment,
  }
}

// A start or a flow that was chosen for the old answers may be a bad one for the new.
pub fn Field.take_in(edit self, changed: Answers) {
  self = Field { ..Field(changed), used_elsewhere: @used_elsewhere }
  @own.wishes = Wishes {}
}

// No answer is lost in being parted and put back together.
pub proof fn the_parts_make_the_whole(given: Answers) {
  claim Field(given).answers(Shared(given)) == given
}
