import json
import random
import extra/undo
import ./maps

// Each seam can be cut and its stone carted away, and the fourth move wins.
const two_seams = "@.ab\n~~~~"

test "a step that the rules refuse changes nothing" {
  var history = History(maps.read_quarry(two_seams))
  (near, far) = (Spot { x: 2, y: 1 }, Spot { x: 9, y: 1 })
  expect history.add(:cut(near)) and history.undo()
  before = copy history
  expect not history.add(each(Step.start_over, :clear(near), :cut(far)))
  expect history == before and history.can_redo()
}

// Stet's own History keeps whole positions, which makes it a plain model of this one.
test "Undo and Redo go as in Stet's own history, long after the oldest steps are forgotten" {
  set_time_limit(120s)
  start = maps.read_quarry(two_seams)
  var history = History(start), dice = random.new(each(1, 2))
  var model = undo.History<Quarry>.new(), now = start, most_undos = 0
  for turn in 1..=9000 {
    pointed = Spot { x: 2 + dice.below(2), y: 1 }
    match dice.below(10) {
      0 => expect history.undo() == model.undo(edit now)
      1 => expect history.redo() == model.redo(edit now)
      2 | 3 => {
        expect history.add(:start_over) == (now.moves > 0)
        if now.moves > 0 { model.record(replace(edit now, start)) }
      }
      else => if aim.aim(now, pointed) is :ready(order) {
        expect history.add(move_at(pointed, order.job))
        model.record(replace(edit now, aim.outcome(now, order).0))
      }
    }

    // Now and then it goes all the way back, and most of the way forward.
    if turn % 1500 == 0 {
      var undos = 0
      while model.undo(edit now) {
        expect history.undo() and history.now() == now
        undos += 1
      }

      expect not history.undo()
      for _ in 0..undos * 9 / 10 { expect history.redo() and model.redo(edit now) }
      most_undos = max(most_undos, undos)
      expect replay(start, json.decode<Log>(json.encode(history.log))) == history
    }

    expect history.now() == now and history.log.steps.size <= 1004
    expect (history.can_undo(), history.can_redo()) == (model.can_undo(), model.can_redo())
  }

  expect most_undos == 1000
}

test "a log that's out of order, or has a step that the rules refuse, isn't replayed" {
  (cut, clear) = (Step.cut(Spot { x: 2, y: 1 }), Step.clear(Spot { x: 2, y: 1 }))
  (last_cut, last_clear) = (Step.cut(Spot { x: 3, y: 1 }), Step.clear(Spot { x: 3, y: 1 }))
  start = maps.read_quarry(two_seams)
  won = Log { steps: [cut, clear, last_cut, last_clear], earliest: 0, done: 4 }
  expect replay(start, won)?.now().is_won() == true

  too_long = List.filled_by(1001, i => if i % 2 == 0 { cut } else { :start_over })
  log = each(
    Log { ..won, done: 5 },
    Log { ..won, earliest: -1 },
    Log { ..won, earliest: 3, done: 2 },
    Log { ..won, steps: won.steps + [last_clear] },
    Log { steps: [cut, cut], earliest: 0, done: 1 },
    Log { steps: [clear], earliest: 0, done: 0 },
    Log { steps: [:start_over], earliest: 0, done: 1 },
    Log { steps: [cut, :start_over], earliest: 2, done: 2 },
    Log { steps: too_long, earliest: 0, done: 0 },
  )

  expect replay(start, log) is none
}
