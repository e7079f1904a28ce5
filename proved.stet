// The laws that span several calls. This module is only here for its proofs, and the package's
// users can't import it.
//
// laws/chains.stet has the lemmas about chains of tags. The laws about tampering and restarts rest
// on those, and the laws about inspections need none of them.

part laws/chains, laws/tampering, laws/restarts, laws/inspections

import ./coldchain {
  Checkpoint, Entry, Key, Logger, Reading, Seal, Terms, fits, fits_up_to, good_part, inspect,
  is_at_end, is_seal_of, resume, tag_before, verify,
}
import ./key as keys { keyed_hash }
import ./period as periods { period_holds_reading }
import ./report as reports { readings_of }
import ./sensor { extremes_hold_reading, in_range_has_reading, is_in_stretch }
import ./tags {
  Tag, reading_message, seal_message, trip_message, trip_message_omits_nothing, trip_tag,
}
import ./terms as paperwork { is_named }
