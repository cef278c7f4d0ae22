import ./fixtures/lab { Lab, RigName }
import ./fixtures/statuses { empty }
import ./protocol { Status }

// A trial on the rigs north and south, and all of its news.
type Story { results: Trial, rigs: Lab, log: List<Text> = [], last_read: Map<Text, Status> = Map() }

fn Story.new(lives: [(Str, Int)], survivors_needed: design.Needed) -> Story {
  rules = Rules { target_strokes: 2000, check_every_strokes: 1000, max_leak_ml_per_minute: 5 }
  specimens = lives.map(((label, _)) => Specimen.new(label))
  Story {
    results: Trial.new(rules, [Design { name: "Leather", survivors_needed, specimens }]),
    rigs: Lab.new(["north", "south"], lives),
  }
}

fn Story.play(edit self, rounds: Int) {
  for _ in 0..rounds {
    for rig in RigName.all {
      before = copy @results
      status = @rigs.serve(rig.name, edit @results, 500)
      @last_read[rig.name] = status
      @log.append(news(before, @results))
    }

    @rigs.pump(500)
  }
}

fn Story.report(self, is_past_deadline: Bool, round_to: Multiple? = none) -> Text {
  without_new_spares(@results, is_past_deadline, round_to)
}

fn without_new_spares(results: Trial, is_past_deadline: Bool, round_to: Multiple? = none) -> Text {
  text(results, results.designs.map(_ => List<Text>()), is_past_deadline, round_to)
}

test "unfinished specimens are told apart from failures, before the deadline and after it" {
  var story = Story.new([("L1", 9999), ("L2", 9999), ("L3", 9999), ("L4", 9999)], 2)
  story.play(5)
  story.rigs.break_down("south")
  story.play(1)
  expect story.report(false) == """
    Target: 2,000 strokes

    Leather: undecided (0 of 4 survived, 2 needed)
      L1  north  running: 1,500 confirmed strokes, sound at 1,000
      L2  south  stopped by a rig fault: 1,000 confirmed strokes, sound at 1,000
      L3  -      waiting for a rig
      L4  -      waiting for a rig

    """
  expect story.report(true) == """
    Target: 2,000 strokes

    Leather: inconclusive (0 of 4 survived, 2 needed)
      L1  north  stopped by the deadline: 1,500 confirmed strokes, sound at 1,000
      L2  south  stopped by a rig fault: 1,000 confirmed strokes, sound at 1,000
      L3  -      not started by the deadline
      L4  -      not started by the deadline

    """
}

test "a failure's range is widened by the strokes that a reset lost" {
  var story = Story.new([("L1", 700), ("L2", 9999), ("L3", 9999)], 3)
  story.play(2)
  story.rigs.cut_power("north")
  story.play(9)
  expect story.report(true) == """
    Target: 2,000 strokes

    Leather: failed (0 of 3 survived, 3 needed)
      L1  north  failed between 0 and 1,500 strokes
      L2  south  no longer needed: 1,000 confirmed strokes, sound at 1,000
      L3  -      not needed

    """
  expect story.log == [
    "L1: the counter was reset, so up to 500 strokes aren't counted",
    "L2: sound at 1,000 strokes",
    "L1: failed between 0 and 1,500 strokes",
    "Leather: failed",
  ]
}

test "a leak that may have come after the target doesn't fail the design" {
  var story = Story.new([("L1", 2100)], 1)
  story.play(2)
  story.rigs.cut_power("north")
  story.play(20)
  expect story.report(false) == """
    Target: 2,000 strokes

    Leather: inconclusive (0 of 1 survived, 1 needed)
      L1  north  failed between 1,500 and 2,500 strokes, perhaps past the target

    """
}

test "a power cut straight after a check doesn't hide a leak that came before the target" {
  var story = Story.new([("L1", 1200)], 1)
  story.play(5)
  for _ in 0..2 {
    story.rigs.cut_power("north")
    story.play(1)
  }

  story.play(9)
  expect story.report(false) == """
    Target: 2,000 strokes

    Leather: failed (0 of 1 survived, 1 needed)
      L1  north  failed between 1,000 and 2,000 strokes

    """
}

type Mishap = nothing | taken_out | swapped | power_cut | breakdown

fn Story.suffer(edit self, rig: RigName, mishap: Mishap) {
  match mishap {
    :nothing => {}
    :taken_out => @rigs.swap_specimen(rig.name, none)
    :swapped => @rigs.swap_specimen(rig.name, "spare")
    :power_cut => @rigs.cut_power(rig.name)
    :breakdown => {
      @rigs.break_down(rig.name)
      @rigs.repair(rig.name)
    }
  }
}

fn Story.expect_report_of_last_readings(self) {
  tried = @results.designs[0]
  for is_past_deadline in [false, true] {
    rows = @report(is_past_deadline).lines().last_items(tried.specimens.size).map(row => "{row}")
    for at, seal in tried.specimens {
      is_under_way = tried.is_undecided()
        and not is_past_deadline
        and seal.state is :on_rig
        and seal.wear.session is not none
      is_fitted = seal.rig is some(rig) and @last_read[rig].specimen == seal.label
      expect rows[at].contains("running: ") == (is_under_way and is_fitted)
      expect rows[at].contains("to be refitted: ") == (is_under_way and not is_fitted)
    }
  }
}

test "a specimen is running exactly when its rig's latest reading shows it" (
  are_jobs_slow: Bool,
  mishaps: List<(RigName, Mishap)>,
) {
  var story = Story.new([("L1", 9999), ("L2", 700), ("L3", 9999), ("L4", 9999)], 2)
  story.rigs.job_time = if are_jobs_slow { 1200 } else { 0 }

  // Generated lists are short, so they're repeated to reach the verdict.
  for (rig, mishap) in mishaps + mishaps + mishaps {
    story.suffer(rig, mishap)
    for _ in 0..3 {
      story.play(1)
      story.expect_report_of_last_readings()
    }
  }
}

// Each design has a name and its specimens' labels. The rig is given the first specimen.
fn report_of(designs: [(Text, List<Text>)], rig: Str) -> Text {
  rules = Rules { target_strokes: 300, check_every_strokes: 100, max_leak_ml_per_minute: 5 }
  var results = Trial.new(rules, designs.map(((name, labels)) => Design {
    name,
    survivors_needed: 1,
    specimens: labels.map(label => Specimen.new(label)),
  }))

  _ = results.step(empty(rig), 100)
  without_new_spares(results, false)
}

test "whatever the names, there's one heading for each design and one line for each specimen" (
  designs: List<(Text, List<Text>)>,
  rig: Text,
) {
  report = report_of(designs, rig)
  expect report.chars.all(each => each == '\n' or not each.is_unsafe_to_print())

  // Each heading follows a blank line.
  sections = report.trim_suffix("\n").split_text("\n\n").list()
  expect sections.size == 1 + designs.size
  for index, (_, labels) in designs { expect sections[1 + index].lines().size == 1 + labels.size }
}

test "every character is shown in a design's name as it is in a label" {
  // This range has all the control characters, line separators and direction marks.
  for code in 0..0x2100 {
    name = "<{Char.of(u32(code)) else panic("no such character")}>"
    [_, _, heading, row] = report_of([(name, [name])], "north").lines() else panic("a forged line")
    shown = row.trim_prefix("  ").trim_suffix("  north  to be fitted")
    expect heading == "{shown}: undecided (0 of 1 survived, 1 needed)"
  }
}

test "the label that a spare replaces can't add a line, or reach the terminal as a control" (
  label: Text,
) {
  rules = Rules { target_strokes: 300, check_every_strokes: 100, max_leak_ml_per_minute: 5 }
  lost = "L1\n{label}"
  specimens: List<Specimen> = [Specimen.new(lost), Specimen.spare("S1")]
  var results = Trial.new(rules, [Design { name: "Leather", survivors_needed: 1, specimens }])
  results.amend(0, [lost])

  report = without_new_spares(results, false)
  expect report.lines().size == 5 and report.contains("waiting for a rig (replaces L1�")
  expect report.chars.all(each => each == '\n' or not each.is_unsafe_to_print())
}

test "a new spare's label can't add a line, or reach the terminal as a control" (label: Text) {
  results = Story.new([("L1", 0)], 1).results
  new_spares: List<Text> = ["S1\n{label}"]
  report = text(results, [new_spares], is_past_deadline: false, round_to: none)
  expect report.lines().size == 5 and report.contains("  S1�")
  expect report.chars.all(each => each == '\n' or not each.is_unsafe_to_print())
}

test "a rounded range still holds the failure, where the nearest multiples wouldn't" {
  var story = Story.new([("L1", 1100)], 1)
  story.play(20)
  for (multiple, range) in [
    (1, "1,000 and 2,000"),
    (300, "900 and 2,100"),  // These are the nearest multiples.
    (600, "600 and 2,400"),  // The nearest are 1,200 and 1,800.
    (1500, "0 and 3,000"),   // The nearest are both 1,500.
    (5000, "0 and 5,000"),   // The nearest are both 0.
  ] {
    expect story.report(false, multiple).ends_with("failed between {range} strokes\n")
  }
}

// Returns the exact report's line as it should be rounded, going by its words alone.
fn rounded_by_hand(line: Str, multiple: Int) -> Text {
  if not line.starts_with("  ") or line.contains("survived") { return line }

  words = line.split(' ').list()
  var rounded = List<Text>()
  for at, word in words {
    count = word.replace(",", "").to_int() else {
      rounded.push(word)
      continue
    }

    below = count - count % multiple
    above = if below == count { count } else { below + multiple }
    shown = match words[at - 1] {
      "between" => below
      "and" => above
      else => if count - below < above - count { below } else { above }
    }

    rounded.push(shown.with_commas())
  }

  rounded.join(" ")
}

type SmallMultiple = Int where 1 <= it <= 5000

test "rounding changes only the first line's note and the counts on the seals' lines" (
  multiple: SmallMultiple,
  mishaps: List<(RigName, Mishap)>,
) {
  var story = Story.new([("L1", 9999), ("L2", 1200), ("L3", 2100), ("L4", 9999)], 2)
  for (rig, mishap) in mishaps + mishaps + mishaps {
    story.suffer(rig, mishap)
    story.play(3)
    for is_past_deadline in [false, true] {
      var expected =
        story.report(is_past_deadline).lines().map(line => rounded_by_hand(line, multiple))
      expected[0] += " (counts rounded to multiples of {multiple.with_commas()})"
      expect story.report(is_past_deadline, multiple) == expected.join("\n") + "\n"
    }
  }
}
