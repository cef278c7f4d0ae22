// What a rig's controller and the worker tell each other.
import json { Json }
import ./wear { Reading }

// The latest leak check in this session, and the count at which it was made.
pub data Check is Json { strokes: u32, leak_ml_per_minute: u32 }

pub data Status is Json {
  rig: Text,
  session: Text,  // changes whenever the counter is reset
  strokes: u32,
  is_pumping: Bool,
  specimen: Text? = none,  // the label of the specimen that's fitted
  check: Check? = none,
  fault: Text? = none,
  // How many faults it has ever had. It has no default, since without it a fault that was cleared
  // between two readings would look like a power cut.
  fault_count: u32,
}

pub fn Status.reading(self) -> Reading { Reading { session: @session, strokes: @strokes } }

// Returns the leak of the specimen as it is now, or none if it has been pumped since its last
// check.
pub fn Status.leak(self) -> u32? {
  check = try @check
  if check.strokes == @strokes and not @is_pumping { check.leak_ml_per_minute } else { none }
}

// Every order is safe to repeat. `pump` holds the count to stop at, and not a number to add.
pub type Order = fit(label: Text) | pump(stop_at: Int) | check | stop
