// The sentence under the picture, which says what a click would do, or how things stand.
import ./rules/aim
import ./rules/plan { Plan }
import ./rules/quarry { Job, Order, Quarry }
import ./rules/solver { Verdict }

// This follows an offer that a finger's first tap has brought up.
pub const tap_again = " Tap again to do it."

// style.css keeps room for this much, so a longer sentence could move the buttons. It's a copy of a
// real one, and phones.tests fails if the two come to differ.
pub const longest =
  "Cart away 22 stones, then cut this seam: 26 blocks will fall, and bury 2 seams. "
    + "She’d be stuck there.{tap_again}"

pub fn status(now: Quarry, planned: Plan, hint: Verdict?) -> Text {
  if now.is_won() {
    return "The whole carving stands clear, and she walks down to her camel."
  }

  if hint is some(verdict) { return advice(now, verdict) }
  jobs = aim.open_jobs(now)
  if jobs.is_empty() { return overview(now, jobs) }
  match planned {
    :plain(:ready(order)) => offer(now, order)
    :plain(:nothing) => overview(now, jobs)
    :dig_out(clearing, cut) => offer_to_dig(now, clearing.order, cut)
    :plain(:refused(_, _)) | :blocked(_, _) => excuse(planned)
  }
}

fn advice(now: Quarry, verdict: Verdict) -> Text {
  match verdict {
    :finish(spots) =>
      "Work at the ring. The best finish from here is {now.moves + spots.size} moves in all."
    :undo(moves) =>
      "This can’t be finished from here. Undo {moves.with_noun("move", "moves")}, and ask again."
    :dead_end => "This can’t be finished, and Undo can’t go back far enough. Start over."
  }
}

fn offer(now: Quarry, order: Order) -> Text {
  (next, _) = aim.outcome(now, order)
  match order.job {
    :cut(_) => "Cut this seam: {fall(now, order.job, next)}.{trap(next)}"
    :clear(_) => "Cart away this heap of {stones(now, order.job)}.{trap(next)}"
  }
}

fn offer_to_dig(now: Quarry, clearing: Order, cut: Order) -> Text {
  (cleared, _) = aim.outcome(now, clearing)
  (next, _) = aim.outcome(cleared, cut)
  heap = stones(now, clearing.job)
  "Cart away {heap}, then cut this seam: {fall(cleared, cut.job, next)}.{trap(next)}"
}

fn stones(now: Quarry, job: Job) -> Text { now.spots_for(job).size.with_noun("stone", "stones") }

fn fall(now: Quarry, job: Job, next: Quarry) -> Text {
  "{now.spots_for(job).size.with_noun("block", "blocks")} will fall{burial(now, next)}"
}

fn trap(next: Quarry) -> Text {
  if not next.is_won() and aim.open_jobs(next).is_empty() { " She’d be stuck there." } else { "" }
}

fn burial(now: Quarry, next: Quarry) -> Text {
  count = next.jobs().count(job => next.is_buried(job) and not now.is_buried(job))
  if count == 0 { "" } else { ", and bury {count.with_noun("seam", "seams")}" }
}

// `plan.for_click` is proved to give no other refusal until the site is won.
table excuse(planned: Plan) -> Str {
  :plain(:refused(:cut(_), :out_of_reach))   => "She can’t reach this seam. She climbs only one level at a step."
  :plain(:refused(:clear(_), :out_of_reach)) => "She can’t reach this heap. She climbs only one level at a step."
  :plain(:refused(:cut(_), :underfoot))      => "She can only reach this seam by standing on it, so she can’t cut it."
  :plain(:refused(:clear(_), :underfoot))    => "She can only reach this heap by standing on it, so she can’t cart it away."
  :blocked(_, :several_heaps)                => "More than one heap buries this seam. Cart one away first."
  :blocked(_, :no_clearing(:out_of_reach))   => "Rubble lies against this seam. She can’t reach that heap."
  :blocked(_, :no_clearing(:underfoot))      => "Rubble lies against this seam. She can only reach that heap by standing on it."
  :blocked(_, :no_cut(:out_of_reach))        => "Rubble lies against this seam. After carting that heap, she couldn’t reach the seam."
  :blocked(_, :no_cut(:underfoot))           => "Rubble lies against this seam. After carting that heap, she could only reach the seam by standing on it."
  else                                       => panic("no click is refused for that reason")
}

fn overview(now: Quarry, jobs: [Job]) -> Text {
  if now.is_exposed() {
    return "The carving is clear, but she has no way down. Undo, and leave her one."
  }

  if jobs.is_empty() {
    return "There’s nothing left that she can work on. Undo, or start over."
  }

  if now.moves == 0 { return "Choose one of the sunlit seams, and she’ll cut it." }
  if now.terrain.wall.seams().is_empty() {
    return "Only rubble hides the carving now. Choose a heap to cart it away."
  }

  cuts = jobs.count(job => job is :cut(_))
  var options = List<Text>()
  if cuts > 0 { options.push("cut {cuts.with_noun("seam", "seams")}") }
  if jobs.size > cuts {
    options.push("cart away {(jobs.size - cuts).with_noun("heap", "heaps")}")
  }

  "From here she can {options.join(" or ")}."
}
