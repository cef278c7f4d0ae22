// Counts one specimen's strokes, from a rig's counter that may reset at any time.
//
// A counter starts from zero in each of the rig's sessions, and the rig stops at the count that it
// was last ordered to. So when a session ends unseen, the strokes that were lost are at most those
// that had been ordered and not yet read.
import json { Json }

pub data Reading { session: Text, strokes: u32 }

pub type Wear {
  pub readonly confirmed: Int = 0,    // strokes that were ordered, and then read from the counter
  pub readonly unconfirmed: Int = 0,  // further strokes that the specimen may have had
  pub readonly session: Text? = none,
  pub readonly seen: u32 = 0,     // the latest count that was read in that session
  pub readonly ordered: Int = 0,  // the highest count that was ordered in it
}
  claim @confirmed >= 0 and @unconfirmed >= 0 and @seen <= @ordered

pub Wear is Json

pub fn Wear.new() -> Wear { Wear {} }

// Returns the most strokes that the specimen can have had at the latest reading.
pub fn Wear.at_most(self) -> Int { @confirmed + @unconfirmed }

// Within a session, a sound counter neither runs backward nor passes its order.
pub fn Wear.is_miscount(self, reading: Reading) -> Bool {
  @session == reading.session and not (@seen <= reading.strokes <= @ordered)
}

// Whether the count is true to a specimen that had really had `earlier` strokes as the session
// began.
pub spec fn Wear.is_true_to(self, earlier: Int) -> Bool {
  @confirmed <= earlier + @seen <= @confirmed + @unconfirmed
}

pub fn Wear.record(edit self, reading: Reading) {
  require not @is_miscount(reading)
  claim @session == reading.session and @seen == reading.strokes

  // Every stroke that's read within a session is confirmed, and a reset confirms none.
  claim @confirmed
    == old @confirmed + if old @session == reading.session { Int(@seen) - old @seen } else { 0 }

  // The real number of strokes stays within the range, wherever the old session's pump stopped.
  claim every earlier: Int {
    every last_count in Int(old @seen)..=old @ordered {
      if (old self).is_true_to(earlier) {
        @is_true_to(if old @session == reading.session { earlier } else { earlier + last_count })
      }
    }
  }

  if @session == reading.session {
    @confirmed += reading.strokes - @seen
  } else {
    // Nothing has been ordered in the new session, so what it has counted is in doubt too.
    @unconfirmed += @ordered - @seen + reading.strokes
    @session = reading.session
    @ordered = reading.strokes
  }

  @seen = reading.strokes
}

// Allows the rig this many strokes beyond the latest reading, and returns the count to stop at.
pub fn Wear.order(edit self, strokes: u32) -> Int {
  claim result == Int(@seen) + strokes and result <= @ordered and @ordered >= old @ordered
  claim self == Wear { ..old self, ordered: @ordered }

  stop_at = Int(@seen) + strokes

  // An earlier order may still be on its way, so the highest one is kept.
  @ordered = max(@ordered, stop_at)
  stop_at
}
