// The state of the game that's being played.
import extra/undo { History }
import ./picture/frame
import ./picture/scene { Planning }
import ./rules/aim { Aim }
import ./rules/quarry { Quarry }
import ./rules/sites { sites }
import ./rules/spot { Spot }

pub live site = sites[0]
pub var current = sites[0].quarry()
var history = History<Quarry>.new()

pub var pointed: Spot? = none

pub live aimed = if @pointed is some(spot) { aim.aim(@current, spot) } else { Aim.nothing }
pub live shown = frame.still(@current)

pub live planning: Planning? = if @current.is_won() {
  none
} else {
  Planning { now: @current, aimed: @aimed }
}

pub live can_undo = @history.can_undo()
pub live can_redo = @history.can_redo()

pub fn point_at(spot: Spot?) { @pointed = spot }

// Has the mason do the job that's pointed at, if she can.
pub fn work() {
  :ready(order) = @aimed else return
  (next, _) = aim.outcome(@current, order)
  @history.record(replace(edit @current, next))
  settle()
}

pub fn take_back() {
  if @history.undo(edit @current) { settle() }
}

pub fn redo() {
  if @history.redo(edit @current) { settle() }
}

// Starting over is a step like any other, so a slip of the hand can be undone.
pub fn start_over() {
  if @current.moves == 0 { return }
  @history.record(replace(edit @current, @site.quarry()))
  settle()
}

// Drops whatever was about the position before this one.
fn settle() { @pointed = none }
