import ./protocol { Check }

const one_check = Rules { target_strokes: 10, check_every_strokes: 10, max_leak_ml_per_minute: 0 }

// Each design has three specimens, such as A1 to A3.
fn trial_of(names: [Str], survivors_needed: design.Needed) -> Trial {
  Trial.new(one_check, names.map(name => Design {
    name,
    survivors_needed,
    specimens: [1, 2, 3].map(number => Specimen.new("{name}{number}")),
  }))
}

fn empty(rig: Str) -> Status {
  Status { rig, session: "empty", strokes: 0, is_pumping: false }
}

fn holding(rig: Str, label: Str, strokes: u32) -> Status {
  Status { rig, session: label, strokes, is_pumping: false, specimen: label }
}

// Pumps an assigned specimen to its check, and returns the rig's next order.
fn Trial.finish(edit self, rig: Str, label: Str, leak: u32) -> Order {
  expect @step(holding(rig, label, 0), 100) == :pump(10)
  expect @step(holding(rig, label, 10), 100) == :check
  check = Check { strokes: 10, leak_ml_per_minute: leak }
  @step(Status { ..holding(rig, label, 10), check }, 100)
}

test "every rig gets one specimen of each design" {
  var trial = trial_of(["A", "B", "C"], 3)
  rigs: List<Text> = ["north", "south", "east"]
  var orders = rigs.map(rig => trial.step(empty(rig), 100))
  for _ in 0..3 {
    for index, rig in rigs {
      :fit(label) = orders[index] else panic("{rig} is idle")
      orders[index] = trial.finish(rig, label, 0)
    }
  }

  expect trial.undecided_count() == 0 and orders.all(order => order is :stop)
  for tried in trial.designs { expect rigs.all(rig => turns_on(tried, rig) == 1) }
}

test "a rig is asked for the same specimen until it's fitted" {
  var trial = trial_of(["A", "B"], 1)
  expect trial.step(empty("north"), 100) == :fit("A1")
  expect trial.step(holding("north", "B2", 7), 100) == :fit("A1")
}

test "a design that has passed or can't pass gives up its other rigs" {
  (needed, leak) = each((1, 0), (3, 9))
  var trial = trial_of(["A", "B"], design.Needed(needed))
  expect trial.step(empty("north"), 100) == :fit("A1")
  expect trial.step(empty("south"), 100) == :fit("B1")
  expect trial.step(empty("east"), 100) == :fit("A2")
  expect trial.step(holding("east", "A2", 0), 4) == :pump(4)

  expect trial.finish("north", "A1", u32(leak)) == :fit("B2")
  expect trial.step(holding("east", "A2", 3), 4) == :fit("B3")
}

test "a rig with a fault gets no work until that's cleared" {
  var trial = trial_of(["A"], 1)
  expect trial.step(empty("north"), 100) == :fit("A1")
  expect trial.step(Status { ..empty("north"), fault: "dry" }, 100) == :stop
  expect trial.step(empty("south"), 100) == :fit("A1")
  expect trial.step(empty("north"), 100) == :fit("A2")
}

test "a rig that has miscounted gets no work until it's restarted" {
  var trial = trial_of(["A"], 1)
  _ = trial.step(empty("north"), 100)
  _ = trial.step(holding("north", "A1", 0), 100)
  for _ in 0..2 { expect trial.step(holding("north", "A1", 11), 100) == :stop }
  expect trial.step(empty("north"), 100) == :fit("A2")
}
