// The operator's description of a trial, in plan.json.
import json { Json }
import system
import time
import ./allocation
import ./design { Design, Needed }
import ./specimen { Rules, Specimen, Strokes }
import ./trial { Trial }

pub type Name = Text where not it.is_blank(), "can't be blank"
pub type PollInterval = time.Seconds where it > 0s, "has to be above 0"

pub data RigPlan is Json { name: Name, url: system.Setting, is_retired: Bool = false }

pub data DesignPlan is Json {
  name: Name,
  survivors_needed: Needed,
  specimens: List<Name>,
  spares: List<Name> = [],
  spoiled: List<Name> = [],  // those of its seals that were damaged or mislaid in handling
}
  where survivors_needed <= specimens.size, "needs more survivors than it has specimens",
    are_among(spoiled, specimens + spares),
    "spoiled can only name the design's own specimens and spares"

fn DesignPlan.labels(self) -> List<Name> { @specimens + @spares }

pub data Plan is Json {
  target_strokes: Strokes,
  check_every_strokes: Strokes,
  max_leak_ml_per_minute: u32,
  deadline: Moment,
  poll_seconds: PollInterval = 10s,
  strokes_ahead: Strokes = 100,  // how far a rig may pump beyond its last saved count
  rigs: List<RigPlan>,
  designs: List<DesignPlan>,
}
  where rigs.any(rig => not rig.is_retired), "needs at least one rig that isn't retired",
    not designs.is_empty(), "needs at least one design",
    are_distinct(rigs.map(rig => rig.name)), "two rigs have the same name",
    are_distinct(designs.map(each => each.name)), "two designs have the same name",
    // The second of these covers the first, which is here so that its message needn't speak of
    // spares when two specimens clash.
    are_distinct(designs.flat_map(each => each.specimens)), "two specimens have the same label",
    are_distinct(designs.flat_map(each => each.labels())),
    "two specimens or spares have the same label"

fn are_distinct(names: [Name]) -> Bool { Set.of(names).size == names.size }

fn are_among(names: [Name], known: [Name]) -> Bool {
  names.is_empty() or Set.of(known).has_all(Set.of(names))
}

pub fn Plan.is_past_deadline(self, now: Moment) -> Bool { now >= @deadline }

// The trial has this plan's target, check interval, leak limit, designs and specimens. It has the
// plan's spares too, in order, though it may lack some at the end.
pub spec fn Plan.describes(self, results: Trial) -> Bool {
  results.rules.target_strokes == @target_strokes
    and results.rules.check_every_strokes == @check_every_strokes
    and results.rules.max_leak_ml_per_minute == @max_leak_ml_per_minute
    and results.designs.size == @designs.size
    and every index, tried in results.designs {
      labels = @designs[index].specimens + @designs[index].spares
      tried.name == @designs[index].name
        and tried.survivors_needed == @designs[index].survivors_needed
        and tried.places() == @designs[index].specimens.size
        and tried.specimens.size <= labels.size
        and every at, seal in tried.specimens { seal.label == labels[at] }
    }
}

pub spec fn Plan.has_no_new_spares(self, results: Trial) -> Bool {
  results.designs.size == @designs.size and every index, planned in @designs {
    results.designs[index].specimens.size == planned.specimens.size + planned.spares.size
  }
}

pub fn Plan.new_trial(self) -> Trial {
  claim @describes(result) and @has_no_new_spares(result)

  rules = Rules {
    target_strokes: @target_strokes,
    check_every_strokes: @check_every_strokes,
    max_leak_ml_per_minute: @max_leak_ml_per_minute,
  }

  Trial.new(rules, @designs.map(each => each.new_design()))
}

fn DesignPlan.new_design(self) -> Design {
  claim result.places() == @specimens.size

  placed = @specimens.map(label => Specimen.new(label))
  unused = @spares.map(label => Specimen.spare(label))
  prove placed.count(each => each.has_place) == placed.size
  prove unused.count(each => each.has_place) == 0
  Design { name: @name, survivors_needed: @survivors_needed, specimens: placed + unused }
}

// The plan doesn't describe the trial that has been saved.
pub table Mismatch | message: LogLine {
  rules            | "the target, the check interval and the leak limit can't change once a trial has begun"
  designs          | "the designs and their specimens can't change once a trial has begun"
  spares           | "spares can't be removed, renamed or reordered once a trial has begun, only added at the end"
  rigs             | "a rig that holds a specimen can't leave the plan, but it can be retired"
}

pub fn Plan.check_against(self, saved: Trial) {
  // Nothing else that's edited in the plan stops a trial from being resumed.
  claim succeeds
    == (@describes(saved) and every name: Text {
      allocation.is_free(saved.designs, name) or any rig in @rigs { rig.name == name }
    })

  fresh = @new_trial()
  if saved.rules != fresh.rules { fail Mismatch.rules }
  if saved.designs.map(plan_of) != fresh.designs.map(plan_of) { fail Mismatch.designs }
  for index, tried in saved.designs {
    if not @designs[index].begins_with(tried.specimens) { fail Mismatch.spares }
  }

  if not saved.busy_rigs().all(name => @rigs.any(rig => rig.name == name)) { fail Mismatch.rigs }
}

// Returns the name, the survivors needed and the specimens that the design was planned with.
fn plan_of(tried: Design) -> (Text, Int, List<Text>) {
  // The plan's specimens come first, and there are as many as there are places. Some may since have
  // given their places to spares, so `has_place` wouldn't find them.
  planned = tried.specimens[..tried.places()]
  (tried.name, tried.survivors_needed, planned.map(each => each.label))
}

fn DesignPlan.begins_with(self, seals: [Specimen]) -> Bool {
  @labels().first_items(seals.size) == seals.map(each => each.label)
}

// Returns, for each design, the spares that have been added since the trial was saved.
pub fn Plan.new_spares(self, results: Trial) -> List<List<Text>> {
  List.filled_by(@designs.size, index => @designs[index].spares_lacked_by(results.designs[index]))
}

fn DesignPlan.spares_lacked_by(self, tried: Design) -> List<Text> {
  @spares[tried.specimens.size - @specimens.size..]
}

// Gives the trial the spares that have been added since it was saved. They stay unused for now.
pub fn Plan.add_new_spares(self, edit results: Trial) {
  proved require @describes(results)
  claim @describes(results) and @has_no_new_spares(results)

  for index, planned in @designs {
    invariant @describes(results)
    invariant every done in 0..index {
      results.designs[done].specimens.size
        == @designs[done].specimens.size + @designs[done].spares.size
    }

    results.add_spares(index, planned.spares_lacked_by(results.designs[index]))
  }
}
