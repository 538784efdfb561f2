// The farm has one ditch, which carries one run at a time.
import json { Json }
import ./canal { Order }
import ./clocks { Clocks }

// The hours on the wall clock for which a run has the ditch. Another may start at `until`.
pub data Run { from: Int, until: Int }

pub Run is Json

// A run lasts true hours, so it ends an hour later or sooner on the wall if the clocks change.
pub fn Run.new(order: Order, clocks: Clocks) -> Run {
  last_hour = clocks.true_hour(order.start) + order.hours - 1
  Run { from: order.start, until: clocks.wall_hour(last_hour) + 1 }
}

pub fn Run.overlaps(self, other: Run) -> Bool { @from < other.until and other.from < @until }

// The same run, with its hours counted from so many days earlier.
pub fn Run.shifted(self, days: Int) -> Run {
  Run { from: @from + days * 24, until: @until + days * 24 }
}

// Two runs overlap on the wall clock just if they share a true hour, however the clocks change.
pub proof fn runs_overlap_in_true_hours(a: Order, b: Order, clocks: Clocks) {
  spec (a_from, b_from) = (clocks.reached_at(a.start), clocks.reached_at(b.start))
  claim Run(a, clocks).overlaps(Run(b, clocks))
    == (a_from < b_from + b.hours and b_from < a_from + a.hours)
}
