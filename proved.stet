// Proves that an advance changes nothing but the gradient's volume and the blend, for the whole
// rest of the run. A run with advances and one without are twins at the start, each report leaves
// them so, and twins can only be told apart by those two. No build includes this file.

import ./fractions { Director, Order, Refusal }
import ./src/units { Signal }

// Every report but an advance.
pub type Report =
  | volume(Int)
  | reading(Signal)
  | zero
  | choice(Int, Int, Int)
  | rack(Int, Int, Int)
  | no_rack
  | finish

pub fn advance_one(edit advanced: Director, plain: Director, gradient_volume: Int) {
  proved require advanced.is_twin_of(plain)
  claim advanced.is_twin_of(plain)

  advanced.advance(gradient_volume)
}

// Returns whether both accepted the report, or refused it for the same reason.
pub fn report_to_both(edit advanced: Director, edit plain: Director, report: Report) -> Bool {
  proved require advanced.is_twin_of(plain)
  claim result and advanced.is_twin_of(plain)

  refusal_of(edit advanced, report) == refusal_of(edit plain, report)
}

pub proof fn twins_look_alike(advanced: Director, plain: Director) {
  require advanced.is_twin_of(plain)

  spec order = advanced.order()
  claim order
    == Order { ..plain.order(), gradient_volume: order.gradient_volume, blend: order.blend }
  claim advanced.baseline() == plain.baseline()
  claim advanced.map() == plain.map()
}

fn refusal_of(edit director: Director, report: Report) -> Refusal? {
  {
    match report {
      :volume(pumped) => director.report_volume(pumped)
      :reading(signal) => director.report_reading(signal)
      :zero => director.zero()
      :choice(mode, peak_size, gap_size) => director.choose(mode, peak_size, gap_size)
      :rack(id, tube_count, capacity) => director.load_rack(id, tube_count, capacity)
      :no_rack => director.remove_rack()
      :finish => director.finish()
    }
  } catch refusal {
    return refusal
  }

  none
}
