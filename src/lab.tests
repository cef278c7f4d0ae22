// Fake rigs that know how far each seal has really been pumped, and when it really leaks.
import ./protocol { Check, Order, Status }
import ./trial { Trial }

// A seal leaks once it has had more than `life` strokes.
pub data Seal { life: Int, strokes: Int = 0 }

pub data Rig {
  session: Int = 0,
  count: Int = 0,
  stop_at: Int = 0,
  fitted: Text? = none,
  check: Check? = none,
  fault: Text? = none,
}

pub data Lab { rigs: Map<Text, Rig>, seals: Map<Text, Seal> }

pub fn Lab.new(rigs: [Str], lives: [(Str, Int)]) -> Lab {
  var lab = Lab { rigs: Map(), seals: Map() }
  for name in rigs { lab.rigs[name] = Rig {} }
  for (label, life) in lives { lab.seals[label] = Seal { life } }
  lab
}

pub fn Lab.status(self, name: Str) -> Status {
  rig = @rigs[name]
  Status {
    rig: name,
    session: "{rig.session}",
    strokes: u32(rig.count),
    is_pumping: rig.count < rig.stop_at,
    specimen: rig.fitted,
    // A faulty rig seems to leak badly, whatever the state of its seal.
    check: if rig.fault is none { rig.check } else { leak_of(rig, 999) },
    fault: rig.fault,
  }
}

fn leak_of(rig: Rig, amount: u32) -> Check {
  Check { strokes: u32(rig.count), leak_ml_per_minute: amount }
}

// Returns false if the order is refused.
pub fn Lab.obey(edit self, name: Str, session: Str, order: Order) -> Bool {
  edit rig = @rigs[name]
  if order is not :stop and (session != "{rig.session}" or rig.fault is not none) { return false }

  match order {
    :stop => rig.stop_at = 0
    :fit(label) => if rig.fitted != label { rig = Rig { session: rig.session + 1, fitted: label } }
    :pump(stop_at) => rig.stop_at = stop_at
    :check => {
      if rig.count < rig.stop_at { return false }
      seal = @seals[rig.fitted else panic("an empty rig was told to check")]
      rig.check = leak_of(rig, if seal.strokes > seal.life { 50 } else { 1 })
    }
  }

  true
}

// Lets every rig make up to this many strokes.
pub fn Lab.pump(edit self, most: Int) {
  for _, edit rig in @rigs {
    strokes = min(most, rig.stop_at - rig.count)
    if strokes <= 0 { continue }
    rig.count += strokes
    @seals[rig.fitted else panic("an empty rig was told to pump")].strokes += strokes
  }
}

pub fn Lab.cut_power(edit self, name: Str) {
  edit rig = @rigs[name]
  rig = Rig { session: rig.session + 1, fitted: rig.fitted, fault: rig.fault }
}

pub fn Lab.break_down(edit self, name: Str) {
  @rigs[name].fault = "burst hose"
  @rigs[name].stop_at = 0
}

pub fn Lab.repair(edit self, name: Str) {
  @rigs[name].fault = none
  @cut_power(name)
}

// Compares all that the trial says with what really happened.
pub fn Lab.expect_truth_of(self, results: Trial) {
  target = results.rules.target_strokes
  for tried in results.designs {
    for specimen in tried.specimens {
      seal = @seals[specimen.label]
      expect specimen.wear.confirmed <= seal.strokes and specimen.sound_at <= seal.life
      if specimen.state is :survived { expect seal.strokes >= target and seal.life >= target }
      if specimen.state is :leaked { expect seal.life < specimen.wear.at_most() }
    }

    good_seals = tried.specimens.count(each => @seals[each.label].life >= target)
    verdict = tried.verdict(results.rules, is_past_deadline: true)
    if verdict is :passed { expect good_seals >= tried.survivors_needed }
    if verdict is :failed { expect good_seals < tried.survivors_needed }
  }
}
