// The game on one site: each step that was taken from its start, and how far Undo has gone back.
import json { Json }
import ./aim { is_offered }
import ./quarry { Job, Order, Quarry, Report, is_move }
import ./spot { Spot }

// How many steps Undo can go back.
const max_undos = 1000

// A move goes by the spot that was pointed at, so the rules choose her stance.
pub type Step = cut(Spot) | clear(Spot) | start_over
Step is Json

pub fn move_at(pointed: Spot, job: Job) -> Step {
  if job is :cut(_) { :cut(pointed) } else { :clear(pointed) }
}

// Whether the rules let a step lead from one position to the next.
spec fn leads_to(start: Quarry, before: Quarry, step: Step, after: Quarry) -> Bool {
  match step {
    :start_over => before.moves != 0 and identical(after, start)
    :cut(pointed) | :clear(pointed) => any order: Order, report: Report {
      (order.job is :cut(_)) == (step is :cut(_))
        and is_offered(before, pointed, order)
        and is_move(before, order, report, after)
    }
  }
}

fn position_after(start: Quarry, before: Quarry, step: Step) -> Quarry? {
  claim if result is some(after) { leads_to(start, before, step, after) }

  // No move that pointing offers is refused.
  claim every pointed: Spot, order: Order {
    if is_offered(before, pointed, order) and step == move_at(pointed, order.job) {
      result is not none
    }
  }

  match step {
    :start_over => if before.moves == 0 { none } else { start }
    :cut(pointed) | :clear(pointed) => {
      :ready(order) = aim.aim(before, pointed) else return none
      if move_at(pointed, order.job) != step { return none }
      aim.outcome(before, order).0
    }
  }
}

// The position that's shown comes after `done` steps. Undo can go back as far as `earliest`, and
// the steps before that only lead there from the start.
pub data Log { steps: List<Step>, earliest: Int, done: Int }
Log is Json { is_saved = true }

// A log holds no more than Undo and Redo need.
fn Log.is_in_order(self) -> Bool {
  0 <= @earliest <= @done <= @steps.size
    and @steps.size - @earliest <= max_undos
    and not @steps[..@earliest].has(:start_over)
}

// `positions` has the site's start, and then the position after each step.
pub type History { pub readonly log: Log, positions: List<Quarry> }
  claim @log.is_in_order() and @positions.size == @log.steps.size + 1
  // The rules allow every step, even one that has been undone.
  claim every i, step in @log.steps {
    position_after(@positions[0], @positions[i], step) == @positions[i + 1]
  }
  claim every method { @positions[0] == old @positions[0] }

pub spec fn History.starts_at(self, start: Quarry) -> Bool { @positions[0] == start }

pub fn History.new(take start: Quarry) -> History {
  claim result.starts_at(old start) and result.now() == old start
  claim not result.can_undo() and not result.can_redo()

  History { log: Log { steps: [], earliest: 0, done: 0 }, positions: [start] }
}

// Plays a saved log from the site's start. It's none if the log isn't one that a game could have.
pub fn replay(start: Quarry, log: Log) -> History? {
  claim if result is some(game) { game.log == log and game.starts_at(start) }

  // Any game comes back just as it was, with all that Undo and Redo can reach.
  claim every game: History {
    if game.log == log and game.starts_at(start) { result == game }
  }

  if not log.is_in_order() { return none }
  var positions: List<Quarry> = [start]
  for i, step in log.steps {
    invariant every game: History {
      if game.log == log and game.starts_at(start) { positions == game.positions[..i + 1] }
    }

    positions.push(try position_after(start, positions[i], step))
  }

  History { log, positions }
}

pub fn History.now(self) -> Quarry { @positions[@log.done] }

// The positions that Undo can go back to, with the nearest last.
pub fn History.earlier(self) -> List<Quarry> { @positions[@log.earliest..@log.done] }

pub fn History.can_undo(self) -> Bool { @log.done > @log.earliest }

pub fn History.can_redo(self) -> Bool { @log.done < @log.steps.size }

// Returns false, and changes nothing, if the rules refuse the step.
pub fn History.add(edit self, step: Step) -> Bool {
  claim result == (position_after(old @positions[0], old @now(), step) is not none)
  claim if result { leads_to(@positions[0], old @now(), step, @now()) } else { self == old self }
  claim if result {
    @can_undo() and @positions[@log.done - 1] == old @now() and not @can_redo()
  }

  // A move leads to just the position that its preview is drawn from.
  claim every pointed: Spot, order: Order {
    if aim.aim(old @now(), pointed) == :ready(order) and step == move_at(pointed, order.job) {
      result and @now() == aim.outcome(old @now(), order).0
    }
  }

  next = position_after(@positions[0], @now(), step) else return false
  @log.steps.truncate(@log.done)
  @log.steps.push(step)
  @log.done += 1
  @positions.truncate(@log.done)
  @positions.push(next)

  // Once Undo can't get back over a Start over, all that came before it can go.
  if @log.done - @log.earliest > max_undos {
    @log.earliest += 1
    if @log.steps[@log.earliest - 1] == :start_over {
      @log.steps.remove_range(0, @log.earliest)
      @positions.remove_range(0, @log.earliest)
      @log.done -= @log.earliest
      @log.earliest = 0
    }
  }

  true
}

pub fn History.undo(edit self) -> Bool {
  claim result == old @can_undo()
  claim @log == Log { ..old @log, done: @log.done } and @positions == old @positions
  claim @log.done == old @log.done - if result { 1 } else { 0 }

  if not @can_undo() { return false }
  @log.done -= 1
  true
}

pub fn History.redo(edit self) -> Bool {
  claim result == old @can_redo()
  claim @log == Log { ..old @log, done: @log.done } and @positions == old @positions
  claim @log.done == old @log.done + if result { 1 } else { 0 }

  if not @can_redo() { return false }
  @log.done += 1
  true
}
