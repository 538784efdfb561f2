// Upgrades what an older page saved as it's opened, so that the session only sees today's farm.
import json { Json }
import storage
import time { Date }
import ../../wall_clock
import ../answers { Answers }
import ../farm { Farm }
import ../slip { Slip }

pub fn read_farm(text: Str) -> Farm? {
  if json.try_decode<Farm>(text) is some(found) { return found }
  (given, order) = read_one_field_page(text) catch _ { return none }
  slip = order else return Farm(given)
  Farm.from_one_field_page(given, slip, wall_clock.clocks(slip.day))
}

// That page saved its answers under the farm's key, with any placed order among them. They're read
// strictly, so that a damaged farm doesn't pass for blank answers.
pub fn read_one_field_page(text: Str) -> (Answers, Slip?) {
  (json.decode_strict<Answers>(text), json.decode_strict<OneFieldOrder>(text).placed)
}

// The answers' reader skips that order, and this one takes nothing else.
data OneFieldOrder { placed: Slip? = none, answers: json.Unknown }

OneFieldOrder is Json

fn upgraded(take found: Farm, today: Date) -> Farm {
  var newer = found
  newer.upgrade(today)
  newer
}

// Stands in for `slot`, with the farm upgraded. Another tab may still be running an older page, so
// that's done again after each of the `outside_changes`.
pub helper upgrading(slot: storage.slot<Farm>, today: Date, outside_changes: Int) {
  pub live value = upgraded(slot.value, today)

  pub fn change<R: Owned>(make_change: pure fn(edit Farm) -> R) -> R {
    on = today
    slot.change(it => {
      it.upgrade(on)
      make_change(edit it)
    })
  }

  // The upgrade goes by the day that it's first seen, so it's saved at once.
  task save_upgrade {
    restart on outside_changes

    if @value != slot.value {
      change(_ => {})
    }
  }
}
