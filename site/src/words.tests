import random
import ./rules/helpers { odd_map, played }
import ./rules/maps
import ./rules/model { Model }
import ./rules/spot { Spot }

test "a last cut that strands her is warned of, and then explained" {
  start = maps.read_quarry("...@\n..a#\n..##\n..##\n..##\n~~~~")
  seam = Spot { x: 2, y: 4 }
  expect status(start, plan.for_click(start, seam), none)
    == "Cut this seam: 1 block will fall. She’d be stuck there."
  expect status(played(start, [seam]), :plain(:nothing), none)
    == "The carving is clear, but she has no way down. Undo, and leave her one."
}

test "a heap that she can cart away is offered, even if she has no way down" {
  start = maps.read_quarry("..~..a.\n..~.@#.\n..~.##.\n~~~~~~~")
  now = played(start, [Spot { x: 5, y: 3 }])
  expect status(now, :plain(:nothing), none).contains("no way down")
  expect status(now, plan.for_click(now, Spot { x: 5, y: 1 }), none)
    == "Cart away this heap of 1 stone. She’d be stuck there."
}

test "she isn't said to be caught on a heap that lies in a pit beside her" {
  now = played(maps.read_quarry("~a@b\n~.~~\n~.~~\n~~~~"), [Spot { x: 1, y: 3 }])
  expect now.mason == Spot { x: 2, y: 3 }
  expect status(now, plan.for_click(now, Spot { x: 1, y: 1 }), none)
    == "She can only reach this heap by standing on it, so she can’t cart it away."
}

test "each refusal names what's in the way" {
  now = maps.read_quarry("@a\n~~")
  (job, refusal, words) = each(
    (Job.cut('a'), Refusal.buried, "Rubble lies against this seam."),
    (Job.cut('a'), Refusal.out_of_reach, "She can’t reach this seam."),
    (Job.clear(1), Refusal.out_of_reach, "She can’t reach this heap."),
    (Job.cut('a'), Refusal.underfoot, "She can only reach this seam by standing on it"),
    (Job.clear(1), Refusal.underfoot, "She can only reach this heap by standing on it"),
  )
  expect status(now, :plain(:refused(job, refusal)), none).starts_with(words)
}

test "each snag says which of the two jobs can't be done, and why" {
  (snag, words) = each(
    (Snag.several_heaps, "More than one heap buries this seam. Cart one away first."),
    (Snag.no_clearing(:out_of_reach), "She can’t reach that heap."),
    (Snag.no_clearing(:underfoot), "She can only reach that heap by standing on it."),
    (Snag.no_cut(:out_of_reach), "After carting that heap, she couldn’t reach the seam."),
    (Snag.no_cut(:underfoot), "that heap, she could only reach the seam by standing on it."),
  )
  expect status(maps.read_quarry("@a\n~~"), :blocked(:cut('a'), snag), none).ends_with(words)
}

test "a seam that the clearing frees and the cut buries again is warned of" {
  now = played(maps.read_quarry("..aa\n.@b.\n.~bc\n~~~~"), [Spot { x: 2, y: 3 }])
  expect now.is_buried(:cut('c'))
  expect status(now, plan.for_click(now, Spot { x: 2, y: 2 }), none)
    == "Cart away 2 stones, then cut this seam: 2 blocks will fall, and bury 1 seam."
}

fn figures_in(sentence: Str) -> List<Int> {
  sentence.words().list().filter_map(word => word.to_int())
}

fn expect_true_forecast(sentence: Str, now: Model, order: Order) {
  next = now.after(order)
  buried = next.seams().count(seam => next.is_buried(seam) and not now.is_buried(seam))
  size = now.waste() - next.waste() + next.carted - now.carted
  expect sentence.starts_with(if order.job is :cut(_) { "Cut" } else { "Cart" })
  expect figures_in(sentence) == [size, buried].filter(count => count > 0)
  expect sentence.ends_with("She’d be stuck there.")
    == (next.orders().is_empty() and not next.is_won())
}

fn expect_true_dig(sentence: Str, now: Model, clearing: Order, cut: Order) {
  cleared = now.after(clearing)
  (first, some(second)) = sentence.cut_text(", then cut") else panic("it names only one job")
  expect first == "Cart away {(cleared.carted - now.carted).with_noun("stone", "stones")}"
  expect_true_forecast("Cut{second}", cleared, cut)
}

fn expect_true_overview(sentence: Str, now: Model) {
  jobs = now.jobs().filter(job => now.orders().any(order => order.job == job))
  cuts = jobs.count(job => job is :cut(_))
  if now.is_bare() {
    expect sentence.contains("no way down")
  } else if now.moves == 0 {
    expect sentence.starts_with("Choose one of the sunlit seams")
  } else if now.waste() == 0 {
    expect sentence.starts_with("Only rubble hides the carving")
  } else {
    expect figures_in(sentence) == [cuts, jobs.size - cuts].filter(count => count > 0)
    expect (sentence.contains("cut"), sentence.contains("cart")) == (cuts > 0, jobs.size > cuts)
  }
}

fn expect_true_excuse(sentence: Str, job: Job, reason: Refusal) {
  expect sentence.contains(if job is :cut(_) { "this seam" } else { "this heap" })
  expect sentence.contains("Rubble lies against") == (reason == :buried)
  expect sentence.contains("can’t reach") == (reason == :out_of_reach)
  expect sentence.contains("by standing on it") == (reason == :underfoot)
}

fn expect_true_sentences(map: Str, seed: u32) {
  var quarry = maps.read_quarry(map), model = Model(map), dice = random.new(seed)
  while not model.offers().is_empty() {
    offers = model.offers()
    expect_true_overview(status(quarry, :plain(:nothing), none), model)
    for order in offers {
      expect_true_forecast(status(quarry, :plain(:ready(order)), none), model, order)
    }

    for block in quarry.terrain.wall.waste_spots() {
      :dig_out(clearing, cut) = model.plan(block.x, block.y) else continue
      expect_true_dig(status(quarry, :dig_out(clearing, cut), none), model, clearing.order, cut)
    }

    for job in model.jobs() {
      _ = model.stances(job) catch reason {
        expect_true_excuse(status(quarry, :plain(:refused(job, reason)), none), job, reason)
        continue
      }
    }

    order = offers[dice.below(offers.size)]
    _ = quarry.carry_out(order)
    model = model.after(order)
  }

  ending = status(quarry, :plain(:nothing), none)
  expect ending.starts_with("The whole carving stands clear") == model.is_won()
  expect ending.contains("no way down") == (model.is_bare() and not model.is_won())
  expect ending.starts_with("There’s nothing left") == not model.is_bare()
}

test "through any game, the sentence says what the model finds" (seed: u32) {
  set_time_limit(120s)
  expect_true_sentences(odd_map(seed, 6), seed)
}

// A ridge and a single seam make it common to bare the carving with work still in reach.
test "with the camel out of reach, the sentence still says what the model finds" (seed: u32) {
  set_time_limit(120s)
  expect_true_sentences(odd_map(seed, 1).lines().map(line => "..~{line}").join("\n"), seed)
}
