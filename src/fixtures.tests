// Values that the tests of several modules share.

import ./detection { Detection }
import ./peaks { Peak }
import ./units { Reading, Volume }

pub const usual = Detection { threshold: 10, valley_depth: 20, max_drift: 0, settle_volume: 20 }

// Returns a peak whose top doesn't matter.
pub fn peak(start: Volume, end: Volume?) -> Peak {
  Peak { start, end, top: Reading { volume: start + 1, signal: 100 } }
}
