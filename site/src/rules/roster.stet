// Where each field stands, for the farm list.
import time { Date }
import ./canal { Hour, Hundredths }
import ./clocks { Clocks }
import ./farm { Farm }
import ./interview { Step }
import ./outlook { Outlook }
import ./placed_order { PlacedOrder }
import ./plan { Job }
import ./slip { Slip }

pub type Standing = slip(Slip) | placed(PlacedOrder) | no_order(Job) | unanswered(Step) | no_need

pub data Entry { key number: Int, standing: Standing }

// Slips come first, by soonest deadline.
pub data Roster { entries: List<Entry>, clocks: Clocks }

fn standing_of(farm: Farm, number: Int, today: Date, soonest: Hour, clocks: Clocks) -> Standing {
  if farm.placed_orders.get(number) is some(placed) { return :placed(placed) }
  step = interview.first_open(farm.answers(number), today)
  if step != :order { return :unanswered(step) }
  ahead = Outlook.of(farm, number, today, soonest, clocks) else panic("finished answers make a job")
  if ahead.slip is some(slip) { return :slip(slip) }
  if ahead.short_day is none { :no_need } else { :no_order(ahead.job) }
}

// Every slip needs the same notice, so the soonest start has the soonest deadline.
fn Entry.rank(self) -> (Int, Int) {
  match @standing {
    :slip(slip) => (0, slip.order.start)
    :no_order(_) => (1, 0)
    :unanswered(_) => (2, 0)
    :placed(placed) => (3, placed.run.from)
    :no_need => (4, 0)
  }
}

fn Entry.slip(self) -> Slip? {
  if @standing is :slip(slip) { slip } else { none }
}

pub fn Roster.new(farm: Farm, today: Date, soonest: Hour, clocks: Clocks) -> Roster {
  entries = farm.numbers()
    .map(number => Entry { number, standing: standing_of(farm, number, today, soonest, clocks) })
  Roster { entries: entries.sorted_by(entry => entry.rank()), clocks }
}

// The other fields whose slips would share the ditch with this one's.
pub fn Roster.overlapping(self, entry: Entry) -> List<Int> {
  run = entry.slip()?.run(@clocks) else return []
  @entries
    .filter(
      other => other.number != entry.number and other.slip()?.run(@clocks).overlaps(run) == true
    )
    .map(other => other.number)
}

// What the slips that aren't placed would take together.
pub fn Roster.needed(self) -> Hundredths {
  Hundredths.units(@entries.sum(entry => entry.slip()?.order.volume().units else 0))
}
