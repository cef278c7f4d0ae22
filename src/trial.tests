import ./fixtures/lab { Lab, RigName }
import ./fixtures/statuses { empty, holding }

const one_check = Rules { target_strokes: 10, check_every_strokes: 10, max_leak_ml_per_minute: 5 }

// Each design has three specimens, such as A1 to A3.
fn trial_of(names: [Str], survivors_needed: design.Needed) -> Trial {
  Trial.new(one_check, names.map(name => Design {
    name,
    survivors_needed,
    specimens: [1, 2, 3].map(number => Specimen.new("{name}{number}")),
  }))
}

// Pumps an assigned specimen to its check, and returns the rig's next order.
fn Trial.finish(edit self, rig: Str, label: Str, leak: u32) -> Order {
  expect @step(holding(rig, label, 0), 100) == :pump(10)
  expect @step(holding(rig, label, 10), 100) == :check
  @step(holding(rig, label, 10, leak), 100)
}

test "every rig gets one specimen of each design" {
  var trial = trial_of(["A", "B", "C"], 3)
  rigs: List<Text> = ["north", "south", "east"]
  var orders = rigs.map(rig => trial.step(empty(rig), 100))
  for _ in 0..3 {
    for index, rig in rigs {
      :fit(label) = orders[index] else panic("{rig} is idle")
      orders[index] = trial.finish(rig, label, 0)
    }
  }

  expect trial.undecided_count() == 0 and orders.all(order => order is :stop)
  for tried in trial.designs { expect rigs.all(rig => turns_on(tried, rig) == 1) }
}

test "a rig is asked for the same specimen until it's fitted" {
  var trial = trial_of(["A", "B"], 1)
  expect trial.step(empty("north"), 100) == :fit("A1")
  expect trial.step(holding("north", "B2", 7), 100) == :fit("A1")
}

test "a design that has passed or can't pass gives up its other rigs" {
  (needed, leak) = each((1, 0), (3, 9))
  var trial = trial_of(["A", "B"], design.Needed(needed))
  expect trial.step(empty("north"), 100) == :fit("A1")
  expect trial.step(empty("south"), 100) == :fit("B1")
  expect trial.step(empty("east"), 100) == :fit("A2")
  expect trial.step(holding("east", "A2", 0), 4) == :pump(4)

  expect trial.finish("north", "A1", u32(leak)) == :fit("B2")
  expect trial.step(holding("east", "A2", 3), 4) == :fit("B3")
}

test "a rig with a fault gets no work until that's cleared" {
  var trial = trial_of(["A"], 1)
  expect trial.step(empty("north"), 100) == :fit("A1")
  expect trial.step(Status { ..empty("north"), fault: "dry" }, 100) == :stop
  expect trial.step(empty("south"), 100) == :fit("A1")
  expect trial.step(empty("north"), 100) == :fit("A2")
}

test "a rig that has miscounted gets no work until it's restarted" {
  var trial = trial_of(["A"], 1)
  _ = trial.step(empty("north"), 100)
  _ = trial.step(holding("north", "A1", 0), 100)
  for _ in 0..2 { expect trial.step(holding("north", "A1", 11), 100) == :stop }
  expect trial.step(empty("north"), 100) == :fit("A2")
}

test "another specimen's count isn't a miscount" {
  var trial = trial_of(["A"], 1)
  _ = trial.step(empty("north"), 100)
  _ = trial.step(holding("north", "A1", 0), 100)
  other = Status { ..holding("north", "A1", 11), specimen: each("A2", none) }
  expect trial.step(other, 100) == :fit("A1") and trial.fault_of(other) is none
}

test "retiring a rig stops its own specimen, and sends back one that wasn't fitted" {
  var trial = trial_of(["A"], 1)
  for rig in ["north", "south", "east"] { _ = trial.step(empty(rig), 100) }
  _ = trial.step(holding("north", "A1", 0), 100)
  for rig in ["north", "south", "west"] { trial.retire(rig) }
  expect trial.designs[0].specimens.map(each => each.state) == [:rig_fault, :waiting, :on_rig]
  expect trial.busy_rigs() == ["east"]
}

type Life = Int where 0 <= it <= 16
type JobTime = Int where 0 <= it <= 8
type FewStrokes = Int where 1 <= it <= 6

type Event =
  | work(FewStrokes)  // both rigs are served, and then pump
  | order_is_held(RigName)
  | held_order_arrives
  | power_cut(RigName)
  | breakdown(RigName)
  | repair(RigName)
  | unseen_breakdown(RigName)  // it's repaired before the rig is next read

fn serve_both(edit trial: Trial, edit rigs: Lab) {
  for rig in RigName.all { _ = rigs.serve(rig.name, edit trial, 3) }
}

// Serves the rigs, and lets a stroke's time pass, until `is_done`.
fn serve_until(edit trial: Trial, edit rigs: Lab, is_done: fn(Trial, Lab) -> Bool) {
  for _ in 0..200 {
    serve_both(edit trial, edit rigs)
    if is_done(trial, rigs) { return }
    rigs.pump(1)
  }

  panic("it never happened")
}

// A1 leaks, and the others are good.
fn slow_rigs() -> Lab {
  lives: [(Str, Int)] = [("A1", 5), ("A2", 99), ("A3", 99), ("B1", 99), ("B2", 99), ("B3", 99)]
  Lab { ..Lab.new(["north", "south"], lives), job_time: 6 }
}

test "a power cut during a fitting or a check costs no strokes, and the job is done again" {
  job = each(lab.Job.fit("A1"), lab.Job.check)
  time_left = each(1..=6)
  var trial = trial_of(["A", "B"], 1), rigs = slow_rigs()
  serve_until(edit trial, edit rigs, (_, now) => {
    now.rigs["north"].job == job and now.rigs["north"].job_time_left == time_left
  })

  rigs.cut_power("north")
  serve_until(edit trial, edit rigs, (now, _) => now.undecided_count() == 0)
  first = trial.designs[0].specimens[0]
  expect first.state == :leaked and first.wear.at_most() == 10 and rigs.seals["A1"].strokes == 10
  expect trial.designs.all(tried => tried.survivors() == 1)
}

test "a verdict during a fitting or a check frees the rig, and leaves its specimen as it was" {
  job = each(lab.Job.fit("A2"), lab.Job.check)
  var trial = trial_of(["A", "B"], 3), rigs = slow_rigs()

  // A third rig, which is served by hand, has A1. B1 goes to north, and A2 to south.
  expect trial.step(empty("east"), 100) == :fit("A1")
  serve_until(edit trial, edit rigs, (_, now) => now.rigs["south"].job == job)
  _ = trial.finish("east", "A1", 9)
  dropped = copy trial.designs[0]
  strokes = rigs.seals["A2"].strokes
  expect not dropped.is_undecided() and dropped.specimens[1].is_on("south")

  serve_both(edit trial, edit rigs)
  expect rigs.rigs["south"].job == lab.Job.fit("B3")
  serve_until(edit trial, edit rigs, (now, _) => now.designs[1].survivors() == 2)
  expect trial.designs[0] == dropped and rigs.seals["A2"].strokes == strokes
}

test "a verdict calls off a fitting, even if the rig has no other work" {
  var trial = trial_of(["A"], 3), rigs = slow_rigs()

  // A third rig, which is served by hand, has A1.
  expect trial.step(empty("east"), 100) == :fit("A1")
  serve_both(edit trial, edit rigs)
  expect rigs.rigs.all((_, each) => each.job is some(:fit(_)))
  _ = trial.finish("east", "A1", 9)

  serve_both(edit trial, edit rigs)
  rigs.pump(99)
  expect rigs.rigs.all((_, each) => each.job is none and each.fitted is none)
}

// The most strokes that it can have had once its orders are carried out.
fn allowed_for(seal: Specimen) -> Int { seal.wear.at_most() + seal.wear.ordered - seal.wear.seen }

test "wherever the power is cut, a seal that already leaks is never sent past the target" {
  interval = each(3, 4, 10)
  first_cut = each(1..14)
  rules = Rules { ..one_check, check_every_strokes: Strokes(interval) }
  for life in 0..10 {
    for second_cut in first_cut..14 {
      var trial = Trial.new(rules, trial_of(["A"], 3).designs)
      var rigs = Lab.new(["north"], [("A1", life)])
      for time in 0..40 {
        before = allowed_for(trial.designs[0].specimens[0])
        _ = rigs.serve("north", edit trial, 3)
        if before <= 10 < allowed_for(trial.designs[0].specimens[0]) {
          expect rigs.seals["A1"].strokes <= life
        }

        rigs.pump(1)
        if time == first_cut or time == second_cut { rigs.cut_power("north") }
      }

      expect trial.designs[0].specimens[0].state == :leaked
    }
  }
}

// Returns the label of the rig's specimen, once it has been seen fitted.
fn Trial.running_on(self, rig: Str) -> Text? {
  position = try @position_on(rig)
  seal = @designs[position.design].specimens[position.specimen]
  if seal.wear.session is none { none } else { seal.label }
}

test "whatever happens to the rigs, the results are true to the seals" (
  lives: [Life; 6],
  job_time: JobTime,
  events: List<Event>,
) {
  expect_true_results(lives, job_time, events)
}

test "a late order does no harm on a rig that a withdrawn fitting left empty" {
  expect_true_results([0; 6], 2, [
    :work(2),
    :unseen_breakdown(:north),
    :work(1),
    :work(2),
    :held_order_arrives,
    :order_is_held(:north),
    :unseen_breakdown(:south),
    :work(1),
    :held_order_arrives,
  ])
}

fn expect_true_results(lives: [Life; 6], job_time: JobTime, events: List<Event>) {
  rules = Rules { target_strokes: 10, check_every_strokes: 4, max_leak_ml_per_minute: 5 }
  var trial = Trial.new(rules, trial_of(["A", "B"], 2).designs)
  labels: [Str] = ["A1", "A2", "A3", "B1", "B2", "B3"]
  var rigs = Lab.new(["north", "south"], List.filled_by(6, i => (labels[i], Int(lives[i]))))
  rigs.job_time = job_time
  var held = List<(Status, Order)>()
  var in_a_breakdown = Set<Text>()

  // Generated lists are short, so the events are repeated to reach the later part of the trial.
  for event in events + events + events {
    match event {
      :work(strokes) => {
        serve_both(edit trial, edit rigs)
        rigs.pump(strokes)
      }
      :order_is_held(rig) =>
        held.push((rigs.status(rig.name), trial.step(rigs.status(rig.name), 3)))
      :held_order_arrives => if held.pop() is some((status, order)) {
        _ = rigs.obey(status.rig, status.session, order)
      }
      :power_cut(rig) => rigs.cut_power(rig.name)
      :breakdown(rig) | :unseen_breakdown(rig) => {
        if trial.running_on(rig.name) is some(label) { in_a_breakdown.add(label) }
        rigs.break_down(rig.name)
        if event is :unseen_breakdown(_) { rigs.repair(rig.name) }
      }
      :repair(rig) => rigs.repair(rig.name)
    }

    serve_both(edit trial, edit rigs)
    rigs.pump(1)
    rigs.expect_truth_of(trial)
    for tried in trial.designs {
      for seal in tried.specimens {
        if seal.state is :on_rig and not tried.is_undecided() { continue }  // A verdict came first.
        expect (seal.state is :rig_fault) == in_a_breakdown.has(seal.label)
      }
    }
  }

  for rig in RigName.all { rigs.repair(rig.name) }
  for _ in 0..100 {
    serve_both(edit trial, edit rigs)
    rigs.pump(3)
  }

  expect trial.undecided_count() == 0 and trial.miscounted.is_empty()
  rigs.expect_truth_of(trial)
}

// A plain model of a design that needs two survivors, and whose spares follow A1 to A3. Each place
// has the index of its present seal.
data Model {
  states: List<specimen.State> = [:waiting, :waiting, :waiting],
  places: List<Int> = [0, 1, 2],
  replaces: Map<Int, Int> = Map(),
}

fn label_at(at: Int) -> Text { "A{at + 1}" }

fn Model.verdict(self) -> design.Verdict {
  placed = @places.map(at => @states[at])
  if placed.count(state => state is :survived) >= 2 { return :passed }
  if 3 - placed.count(state => state is :leaked) < 2 { return :failed }
  hopes = placed.count(state => state is :waiting | :on_rig | :survived)
  if hopes < 2 { :inconclusive } else { :undecided }
}

fn Model.replace(edit self, lost: Int) {
  spare = @states.find(:unused) else return
  @states[spare] = :waiting
  @replaces[spare] = lost
  @places = @places.map(at => if at == lost { spare } else { at })
}

fn Model.start(edit self, new_spares: Size, spoiled: [Int]) {
  @states.grow_by(new_spares, :unused)
  if @verdict() is not :undecided { return }
  for at in spoiled {
    if @states[at] is not :survived | :leaked | :rig_fault { @states[at] = :spoiled }
  }

  for at in @places.sorted() {
    if @states[at] is :rig_fault | :spoiled { @replace(at) }
  }
}

type Ending = survives | leaks | breakdown | miscount | retirement
type FewSpares = Int where 0 <= it <= 3

// Each rig keeps its specimen, fitted, until it's given an ending.
type Happening = start(new_spares: FewSpares, spoiled: [u8?; 2]) | ending(RigName, Ending)

fn Trial.bring_about(edit self, ending: Ending, rig: Str, label: Str) -> specimen.State {
  match ending {
    :survives | :leaks => {
      _ = @finish(rig, label, if ending is :leaks { 9 } else { 0 })
      return if ending is :leaks { :leaked } else { :survived }
    }
    :breakdown => _ = @step(Status { ..holding(rig, label, 0), fault: "dry" }, 100)
    :miscount => _ = @step(holding(rig, label, 11), 100)
    :retirement => @retire(rig)
  }

  :rig_fault
}

test "spares and verdicts go as in a plain model, whatever is lost, spoiled or added" (
  first_spares: FewSpares,
  happenings: List<Happening>,
) {
  var trial = trial_of(["A"], 2), model = Model {}
  opening: List<Happening> = [:start(first_spares, [none, none])]
  for happening in opening + happenings + happenings {
    match happening {
      :start(new_spares, picks) => {
        known = model.states.size
        spoiled = picks.filter_map(pick => pick.map(number => Int(number) % (known + new_spares)))
        model.start(new_spares, spoiled)
        trial.add_spares(0, List.filled_by(new_spares, at => label_at(known + at)))
        trial.amend(0, spoiled.map(label_at))
      }
      :ending(rig, ending) => {
        for name in RigName.all.map(each => each.name) {
          if trial.step(empty(name), 100) is :fit(label) {
            _ = trial.step(holding(name, label, 0), 100)
          }
        }

        at = trial.position_on(rig.name)?.specimen else continue
        model.states[at] = trial.bring_about(ending, rig.name, label_at(at))
        if model.states[at] is :rig_fault { model.replace(at) }
      }
    }

    tried = trial.designs[0]
    expect tried.verdict(one_check, false) == model.verdict() and tried.places() == 3
    expect json.decode_saved<Trial>(json.encode(trial)) == trial
    for at, seal in tried.specimens {
      // The model has no rigs.
      expect model.states[at] == if seal.state is :on_rig { :waiting } else { seal.state }
      expect seal.replaces == model.replaces.get(at).map(label_at)
    }
  }
}
