// Fake rigs that know how far each seal has really been pumped, and when it really leaks.
import ./protocol { Check, Order, Status }
import ./trial { Trial }

// A seal leaks once it has had more than `life` strokes.
pub data Seal { life: Int, strokes: Int = 0 }

// Work that takes a while, during which the rig goes on answering.
pub type Job = fit(label: Text) | check

pub data Rig {
  session: Int = 0,
  count: Int = 0,
  stop_at: Int = 0,
  fitted: Text? = none,
  was_emptied: Bool = false,  // its specimen came out during this session
  check: Check? = none,
  fault: Text? = none,
  fault_count: u32 = 0,
  job: Job? = none,
  job_time_left: Int = 0,
}

// Time is counted in strokes. With a `job_time` of 0, a fitting or a check is over at once.
pub data Lab { rigs: Map<Text, Rig>, seals: Map<Text, Seal>, job_time: Int = 0 }

pub fn Lab.new(rigs: [Str], lives: [(Str, Int)]) -> Lab {
  var lab = Lab { rigs: Map(), seals: Map() }
  for name in rigs { lab.rigs[name] = Rig {} }
  for (label, life) in lives { lab.seals[label] = Seal { life } }
  lab
}

pub fn Lab.status(self, name: Str) -> Status {
  rig = @rigs[name]
  Status {
    rig: name,
    session: "{rig.session}",
    strokes: u32(rig.count),
    is_pumping: rig.count < rig.stop_at,
    specimen: rig.fitted,
    // A faulty rig seems to leak badly, whatever the state of its seal.
    check: if rig.fault is none { rig.check } else { leak_of(rig, 999) },
    fault: rig.fault,
    fault_count: rig.fault_count,
  }
}

fn leak_of(rig: Rig, amount: u32) -> Check {
  Check { strokes: u32(rig.count), leak_ml_per_minute: amount }
}

// Returns false if the order is refused.
pub fn Lab.obey(edit self, name: Str, session: Str, order: Order) -> Bool {
  edit rig = @rigs[name]
  if order is not :stop and (session != "{rig.session}" or rig.fault is not none) { return false }

  // Such an order may just be late. In a session that began empty it's the worker's bug, and
  // panics.
  if rig.was_emptied and order is :pump(_) | :check { return false }

  // A fitting that's still waiting is withdrawn by a stop, or by a fit for another specimen.
  if rig.job is some(:fit(label)) and order is :stop | :fit(_) and order != :fit(label) {
    rig.job = none
  }

  match order {
    :stop => rig.stop_at = 0
    :fit(label) => if rig.fitted != label {
      rig.stop_at = 0
      @begin(name, :fit(label))
    }
    :pump(stop_at) => {
      if rig.job is not none { return false }
      rig.stop_at = stop_at
    }
    :check => {
      if rig.count < rig.stop_at or rig.job is some(:fit(_)) { return false }
      @begin(name, :check)
    }
  }

  true
}

// A repeated order doesn't restart the job.
fn Lab.begin(edit self, name: Str, job: Job) {
  edit rig = @rigs[name]
  if rig.job == job { return }
  rig.job = job
  rig.job_time_left = @job_time
  @work_on_job(name, 0)
}

fn Lab.work_on_job(edit self, name: Str, time: Int) {
  edit rig = @rigs[name]
  job = copy rig.job else return
  rig.job_time_left -= time

  // The old specimen comes out some time before the new one is confirmed.
  if job is :fit(_) and rig.job_time_left * 2 <= @job_time and rig.fitted is not none {
    rig.fitted = none
    rig.was_emptied = true
  }

  if rig.job_time_left > 0 { return }

  rig.job = none
  match job {
    :fit(label) => rig = Rig {
      session: rig.session + 1,
      fitted: label,
      fault_count: rig.fault_count,
    }
    :check => {
      seal = @seals[rig.fitted else panic("an empty rig was told to check")]
      rig.check = leak_of(rig, if seal.strokes > seal.life { 50 } else { 1 })
    }
  }
}

// Lets every rig make up to this many strokes, or spend that long on its job.
pub fn Lab.pump(edit self, most: Int) {
  for _, edit rig in @rigs {
    strokes = min(most, rig.stop_at - rig.count)
    if strokes <= 0 { continue }
    rig.count += strokes
    @seals[rig.fitted else panic("an empty rig was told to pump")].strokes += strokes
  }

  for name in @rigs.keys() { @work_on_job(name, most) }
}

// A job that was under way is forgotten.
pub fn Lab.cut_power(edit self, name: Str) {
  edit rig = @rigs[name]
  rig = Rig {
    session: rig.session + 1,
    fitted: rig.fitted,
    fault: rig.fault,
    fault_count: rig.fault_count,
  }
}

// Someone takes the specimen out, and may put another in.
pub fn Lab.swap_specimen(edit self, name: Str, take other: Text?) {
  @cut_power(name)
  @rigs[name].fitted = other
}

pub fn Lab.break_down(edit self, name: Str) {
  @rigs[name].fault = "burst hose"
  @rigs[name].fault_count += 1
  @rigs[name].stop_at = 0
  @rigs[name].job = none
}

pub fn Lab.repair(edit self, name: Str) {
  @rigs[name].fault = none
  @cut_power(name)
}

// Compares all that the trial says with what really happened.
pub fn Lab.expect_truth_of(self, results: Trial) {
  target = results.rules.target_strokes
  for tried in results.designs {
    for specimen in tried.specimens {
      seal = @seals[specimen.label]
      expect specimen.wear.confirmed <= seal.strokes and specimen.sound_at <= seal.life
      expect seal.strokes <= specimen.wear.at_most() + specimen.wear.ordered - specimen.wear.seen
      if specimen.state is :waiting | :unused { expect seal.strokes == 0 }
      if specimen.state is :survived { expect seal.strokes >= target and seal.life >= target }
      if specimen.state is :leaked { expect seal.life < specimen.wear.at_most() }
    }

    good_seals = tried.specimens.count(each => each.has_place and @seals[each.label].life >= target)
    verdict = tried.verdict(results.rules, is_past_deadline: true)
    if verdict is :passed { expect good_seals >= tried.survivors_needed }
    if verdict is :failed { expect good_seals < tried.survivors_needed }
  }
}
