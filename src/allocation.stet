// Which rig holds which specimen, and what a rig may be told to do. Only claims use these rules.
import ./design { Design }
import ./specimen { Specimen }

// A specimen of a decided design is left as it is, and no longer holds its rig.
pub spec fn holds(rig: Str, tried: Design, seal: Specimen) -> Bool {
  tried.is_undecided() and seal.state is :on_rig and seal.rig == rig
}

pub spec fn is_free(designs: [Design], rig: Str) -> Bool {
  every tried in designs {
    every seal in tried.specimens { not holds(rig, tried, seal) }
  }
}

// They have the same designs, which need the same survivors from the same specimens.
pub spec fn have_same_terms(was: [Design], now: [Design]) -> Bool {
  now.size == was.size and every index, tried in was {
    now[index].name == tried.name
      and now[index].survivors_needed == tried.survivors_needed
      and now[index].specimens.size == tried.specimens.size
      and every at, seal in tried.specimens { now[index].specimens[at].label == seal.label }
  }
}

// A waiting specimen has been given to this rig, and its counts are as they were.
pub spec fn is_assigned(rig: Str, was: Specimen, now: Specimen) -> Bool {
  was.state is :waiting
    and now.state is :on_rig
    and now.rig == rig
    and now.wear == was.wear
    and now.sound_at == was.sound_at
}
