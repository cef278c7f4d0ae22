// Drives all the rigs at once, with a task for each, so that a silent rig holds up no other.
import clock
import semaphore
import system
import tasks
import ./allocation
import ./places
import ./plan { Plan }
import ./protocol { Order, Status }
import ./report
import ./rig { Rig }
import ./specimen { Strokes }
import ./store { Store }
import ./trial { Trial }

// The trial as it was last saved.
shared port Saved = Latest { get, set, undecided_count }

type Latest { results: Trial }

fn Latest.get(self) -> Trial { @results }

fn Latest.undecided_count(self) -> Size { @results.undecided_count() }

fn Latest.set(edit self, take results: Trial) {
  @results = results
  changed.wake_all()
}

const changed = tasks.Notify.new()

// A save is a wait, so the tasks take turns to change the trial.
shared port Turns = semaphore.Semaphore

// There's no `Store` without the trial's lock, so a run that's refused it has no worker.
pub data Worker { wanted: Plan, rigs: List<Rig>, disk: Store }

// Runs the trial until every design has its verdict, the deadline comes or the task is canceled,
// and returns it. However it ends, the rigs are told to stop.
pub fn Worker.run(self) -> Trial {
  // No rig is driven until this worker has saved the trial that it starts from.
  claim before Worker.drive_until_deadline(_) { Worker.resume returned _ }

  // It always stops the rigs.
  claim Worker.stop_rigs called
  claim after Worker.drive_until_deadline(_) returned _ { Worker.stop_rigs called }
  claim after Worker.drive_until_deadline(_) failed _ { Worker.stop_rigs called }

  results = @resume_and_drive() catch e {
    @stop_rigs()
    fail e
  }

  @stop_rigs()
  results
}

fn Worker.resume_and_drive(self) -> Trial {
  results = @resume()
  with Saved = Latest { results }, Turns = semaphore.Semaphore.new(1) {
    @drive_until_deadline()
    @disk.check_in_place()  // Otherwise these may no longer be the trial's results.
    Saved.get()
  }
}

// Returns the trial to start from, once it's saved.
fn Worker.resume(self) -> Trial {
  claim if succeeds {
    last Store.save(_, saved) returned _ and identical(saved, result)
  }

  // The retired rigs give up their specimens, and no other rig does.
  claim before Trial.retire(_, name) {
    @wanted.rigs.any(each => each.is_retired and each.name == name)
  }

  claim if succeeds {
    every each in @wanted.rigs {
      if each.is_retired { allocation.is_free(result.designs, each.name) }
    }
  }

  // No design starts the run with both an empty place and an unused spare.
  claim if succeeds {
    every tried in result.designs { not (tried.is_undecided() and places.wastes_a_spare(tried)) }
  }

  loaded = @disk.load(@wanted)
  var results = copy loaded
  for index, planned in @wanted.designs { results.amend(index, planned.spoiled) }
  for at, each in @wanted.rigs {
    invariant every earlier in @wanted.rigs[..at] {
      if earlier.is_retired { allocation.is_free(results.designs, earlier.name) }
    }

    if each.is_retired { results.retire(each.name) }
  }

  // Even with no change, the last worker may have been killed before its save was durable.
  @disk.save(results)
  log_news(loaded, results)
  results
}

fn Worker.drive_until_deadline(self) {
  if @wanted.is_past_deadline(Clock.now()) { return }
  tasks.cancel_when(
    () => tasks.each_index(@rigs.size, index => @drive(@rigs[index])),
    () => _ = clock.sleep_until(@wanted.deadline, check_every: 1s),
  )
}

fn Worker.drive(self, driven: Rig) {
  var last_trouble: Text? = none, last_order: Order? = none
  while not tasks.is_canceled() {
    undecided = Saved.undecided_count()
    if undecided == 0 { return }
    @disk.check_in_place()  // A silent rig leads to no save and no order.

    trouble = @poll(driven, edit last_order)
    if trouble != last_trouble and not tasks.is_canceled() {
      log("rig {driven.name}: {trouble else "working again"}")
    }

    last_trouble = trouble

    // A verdict may free this rig, so it ends the wait.
    _ = changed.wait_until(@wanted.poll_seconds, () => Saved.undecided_count() != undecided)
  }
}

// Reads the rig's status and sends its next order. Returns what's wrong with the rig, if anything.
// Silence isn't a fault, since it's what a power cut looks like.
fn Worker.poll(self, driven: Rig, edit last_order: Order?) -> Text? {
  // A rig is sent only the order that was saved for the status that it gave, and for that session.
  claim before Rig.send(to, session, sent) {
    to.name == driven.name
      and last Rig.status(from) returned given
      and from.name == driven.name
      and last Worker.advance(_, taken) returned advanced
      and taken == given
      and session == given.session
      and sent == advanced.0
  }

  status = driven.status() catch e { return "no status: {e.operator_message()}" }

  // A save that has begun is finished, so that the last report agrees with the disk.
  (order, fault) = semaphore.with_permit(
    Turns,
    () => tasks.uncanceled(forever, () => @advance(status)),
  ) catch tasks.CancelReason(_) {
    return none
  }

  // A copy that took the folder's place during the save wouldn't allow for this order.
  @disk.check_in_place()
  if order is :fit(label) and last_order != order { log("{label}: fit it in rig {driven.name}") }
  last_order = order

  driven.send(status.session, order) catch e {
    if fault is none { return "an order failed: {e.operator_message()}" }
  }

  fault.map(reason => "fault: {reason}")
}

// The order is saved before it's sent, so the saved trial allows for every stroke that a rig makes.
fn Worker.advance(self, status: Status) -> (Order, Text?) {
  // It takes one step from the latest trial, and whatever that changes is saved.
  claim if succeeds {
    last Saved.get returned latest and {
      (next, next_order) = stepped(latest, status, @wanted.strokes_ahead)
      result.0 == next_order
        and (next == latest
          or (last Store.save(_, saved) returned _
            and identical(saved, next)
            and last Saved.set(known) returned _
            and identical(known, next)))
    }
  }

  // The other tasks never see a trial that isn't on the disk.
  claim before Saved.set(known) {
    last Store.save(_, saved) returned _ and identical(saved, known)
  }

  before = Saved.get()
  (after, order) = stepped(before, status, @wanted.strokes_ahead)
  if after != before {
    @disk.save(after)
    Saved.set(after)
    log_news(before, after)
  }

  (order, after.fault_of(status))
}

fn stepped(before: Trial, status: Status, strokes_ahead: Strokes) -> (Trial, Order) {
  claim before Trial.step(from, taken, ahead) {
    identical(from, before) and taken == status and ahead == strokes_ahead
  }

  var after = copy before
  order = after.step(status, strokes_ahead)
  (after, order)
}

fn log_news(before: Trial, after: Trial) {
  for line in report.news(before, after) { log(line) }
}

fn Worker.stop_rigs(self) {
  tasks.uncanceled(forever, () => tasks.each_index(@rigs.size, index => {
    @rigs[index].stop() catch _ {
      log("rig {@rigs[index].name}: no answer to stop, so it may finish its last order")
    }
  }))
}

// Each line is dated, since a trial lasts for days.
fn log(line: Str) { Log.line("{Clock.now()} {system.unquoted_line(line)}") }
