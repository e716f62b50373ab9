import random
import ./rules/desert
import ./rules/helpers { odd_map, played }
import ./rules/maps
import ./rules/model { Model }
import ./rules/plots { Plot }
import ./rules/quarry { Refusal }
import ./rules/sites { sites }
import ./rules/spot { Spot }

// What the page says while a spot is pointed at.
fn said_at(now: Quarry, spot: Spot) -> Text { status(now, plan.for_click(now, spot), none) }

test "README.md's example wins at par with its sentences, whichever block is clicked" {
  var positions = Set.of([sites[0].quarry()])
  for (job, sentence) in [
    (Job.cut('b'), "Cut this seam: 18 blocks will fall, and bury 1 seam."),
    (Job.cut('a'), "Cut this seam: 15 blocks will fall."),
    (Job.cut('c'), "Cut this seam: 6 blocks will fall."),
    (Job.clear(2), "Cart away this heap of 39 stones."),
    (Job.cut('d'), "Cut this seam: 9 blocks will fall."),
  ] {
    var later = Set<Quarry>()
    for now in positions {
      for spot in now.spots_for(job) {
        expect said_at(now, spot) == sentence
        later.add(played(now, [spot]))
      }
    }

    positions = later
  }

  expect positions.size > 0
  for end in positions { expect end.is_won() and end.moves == sites[0].par }
}

test "a last cut that strands her is warned of, and then explained" {
  start = maps.read_quarry("...@\n..a#\n..##\n..##\n..##\n~~~~")
  seam = Spot { x: 2, y: 4 }
  expect said_at(start, seam) == "Cut this seam: 1 block will fall. She’d be stuck there."
  expect status(played(start, [seam]), :plain(:nothing), none)
    == "The carving is clear, but she has no way down. Undo, and leave her one."
}

test "a heap that she can cart away is offered, even if she has no way down" {
  start = maps.read_quarry("..~..a.\n..~.@#.\n..~.##.\n~~~~~~~")
  now = played(start, [Spot { x: 5, y: 3 }])
  expect status(now, :plain(:nothing), none).contains("no way down")
  expect said_at(now, Spot { x: 5, y: 1 })
    == "Cart away this heap of 1 stone. She’d be stuck there."
}

test "she isn't said to be caught on a heap that lies in a pit beside her" {
  now = played(maps.read_quarry("~a@b\n~.~~\n~.~~\n~~~~"), [Spot { x: 1, y: 3 }])
  expect now.mason == Spot { x: 2, y: 3 }
  expect said_at(now, Spot { x: 1, y: 1 })
    == "She can only reach this heap by standing on it, so she can’t cart it away."
}

// A click that's refused, after some moves on a map.
data Refused { map: Text, moves: List<(Int, Int)>, click: (Int, Int), sentence: Text }

const refusals: List<Refused> = [
  Refused {
    map: "...a\n...#\nb@.#\n~~~~",
    moves: [],
    click: (3, 3),
    sentence: "She can’t reach this seam. She climbs only one level at a step.",
  },
  Refused {
    map: sites[1].map,
    moves: [(12, 5)],
    click: (12, 1),
    sentence: "She can’t reach this heap. She climbs only one level at a step.",
  },
  Refused {
    map: "@b\naa\n##\n~~",
    moves: [],
    click: (0, 2),
    sentence: "She can only reach this seam by standing on it, so she can’t cut it.",
  },
  Refused {
    map: "~a@b\n~.~~\n~.~~\n~~~~",
    moves: [(1, 3)],
    click: (1, 1),
    sentence: "She can only reach this heap by standing on it, so she can’t cart it away.",
  },
  Refused {
    map: desert.site_at(Plot { grade: :easy, number: 229 }).map,
    moves: [(9, 8), (14, 2)],
    click: (12, 2),
    sentence: "More than one heap buries this seam. Cart one away first.",
  },
  Refused {
    map: sites[1].map,
    moves: [(12, 5)],
    click: (5, 1),
    sentence: "Rubble lies against this seam. She can’t reach that heap.",
  },
  Refused {
    map: "cb#\na#@\nca~\n.c~",
    moves: [(1, 1)],
    click: (0, 1),
    sentence: "Rubble lies against this seam. She can only reach that heap by standing on it.",
  },
  Refused {
    map: sites[0].map,
    moves: [(5, 7)],
    click: (12, 6),
    sentence: "Rubble lies against this seam. After carting that heap, she couldn’t reach the seam.",
  },
  Refused {
    map: desert.site_at(Plot { grade: :easy, number: 215 }).map,
    moves: [(14, 9), (9, 7)],
    click: (7, 3),
    sentence: "Rubble lies against this seam. "
      + "After carting that heap, she could only reach the seam by standing on it.",
  },
]

test "each refusal says what's in the way, and why" {
  case = refusals[each(0..refusals.size)]
  now = played(maps.read_quarry(case.map), case.moves.map(((x, y)) => Spot { x, y }))
  expect said_at(now, Spot { x: case.click.0, y: case.click.1 }) == case.sentence
}

test "a seam that the clearing frees and the cut buries again is warned of" {
  now = played(maps.read_quarry("..aa\n.@b.\n.~bc\n~~~~"), [Spot { x: 2, y: 3 }])
  expect now.is_buried(:cut('c'))
  expect said_at(now, Spot { x: 2, y: 2 })
    == "Cart away 2 stones, then cut this seam: 2 blocks will fall, and bury 1 seam."
}

fn figures_in(sentence: Str) -> List<Int> {
  sentence.words().list().filter_map(word => word.to_int())
}

fn expect_true_forecast(sentence: Str, now: Model, order: Order) {
  next = now.after(order)
  buried = next.seams().count(seam => next.is_buried(seam) and not now.is_buried(seam))
  size = now.waste() - next.waste() + next.carted - now.carted
  expect sentence.starts_with(if order.job is :cut(_) { "Cut" } else { "Cart" })
  expect figures_in(sentence) == [size, buried].filter(count => count > 0)
  expect sentence.ends_with("She’d be stuck there.")
    == (next.orders().is_empty() and not next.is_won())
}

fn expect_true_dig(sentence: Str, now: Model, clearing: Order, cut: Order) {
  cleared = now.after(clearing)
  (first, some(second)) = sentence.cut_text(", then cut") else panic("it names only one job")
  expect first == "Cart away {(cleared.carted - now.carted).with_noun("stone", "stones")}"
  expect_true_forecast("Cut{second}", cleared, cut)
}

fn expect_true_overview(sentence: Str, now: Model) {
  jobs = now.jobs().filter(job => now.orders().any(order => order.job == job))
  cuts = jobs.count(job => job is :cut(_))
  if now.is_bare() {
    expect sentence.contains("no way down")
  } else if now.moves == 0 {
    expect sentence.starts_with("Choose one of the sunlit seams")
  } else if now.waste() == 0 {
    expect sentence.starts_with("Only rubble hides the carving")
  } else {
    expect figures_in(sentence) == [cuts, jobs.size - cuts].filter(count => count > 0)
    expect (sentence.contains("cut"), sentence.contains("cart")) == (cuts > 0, jobs.size > cuts)
  }
}

fn expect_true_excuse(sentence: Str, subject: Str, reason: Refusal) {
  expect sentence.contains("reach {subject}")
  expect sentence.contains("n’t reach") == (reason == :out_of_reach)
  expect sentence.contains("by standing on it") == (reason == :underfoot)
}

fn expect_true_sentence(sentence: Str, now: Model, planned: Plan) {
  expect sentence.starts_with("Rubble lies against this seam.")
    == (planned is :blocked(_, :no_clearing(_) | :no_cut(_)))
  expect sentence.contains("After carting that heap") == (planned is :blocked(_, :no_cut(_)))
  match planned {
    :plain(:nothing) => expect_true_overview(sentence, now)
    :plain(:ready(order)) => expect_true_forecast(sentence, now, order)
    :dig_out(clearing, cut) => expect_true_dig(sentence, now, clearing.order, cut)
    :plain(:refused(:cut(_), reason)) => expect_true_excuse(sentence, "this seam", reason)
    :plain(:refused(:clear(_), reason)) => expect_true_excuse(sentence, "this heap", reason)
    :blocked(_, :no_clearing(reason)) => expect_true_excuse(sentence, "that heap", reason)
    :blocked(_, :no_cut(reason)) => expect_true_excuse(sentence, "the seam", reason)
    :blocked(_, :several_heaps) => expect sentence.starts_with("More than one heap buries")
  }
}

// Each plan that the model has for a click, with one spot that gives it.
fn clicks_on(model: Model) -> Map<Plan, Spot> {
  var clicks = Map<Plan, Spot>()
  for x in 0..model.tops.size {
    for y in 0..=max(model.wall.size, model.tops[x]) { clicks[model.plan(x, y)] = Spot { x, y } }
  }

  clicks
}

// Returns every sentence that it saw before the game's end.
fn expect_true_sentences(map: Str, seed: u32) -> Set<Text> {
  var quarry = maps.read_quarry(map), model = Model(map), dice = random.new(seed)
  var seen = Set<Text>()
  while not model.offers().is_empty() {
    for planned, spot in clicks_on(model) {
      sentence = said_at(quarry, spot)
      expect_true_sentence(sentence, model, planned)
      seen.add(sentence)
    }

    offers = model.offers()
    order = offers[dice.below(offers.size)]
    _ = quarry.carry_out(order)
    model = model.after(order)
  }

  ending = status(quarry, :plain(:nothing), none)
  expect ending.starts_with("The whole carving stands clear") == model.is_won()
  expect ending.contains("no way down") == (model.is_bare() and not model.is_won())
  expect ending.starts_with("There’s nothing left") == not model.is_bare()
  for _, spot in clicks_on(model) { expect said_at(quarry, spot) == ending }
  seen
}

test "through any game, the sentence says what the model finds" (seed: u32) {
  set_time_limit(120s)
  _ = expect_true_sentences(odd_map(seed, 6), seed)
}

// A ridge and a single seam make it common to bare the carving with work still in reach.
test "with the camel out of reach, the sentence still says what the model finds" (seed: u32) {
  set_time_limit(120s)
  _ = expect_true_sentences(odd_map(seed, 1).lines().map(line => "..~{line}").join("\n"), seed)
}

// Some refusals are rare, so this shows that games like those above do meet them all.
test "two hundred random games meet every refusal" {
  set_time_limit(120s)
  var unmet = refusals.map(case => case.sentence)
  for seed in u32(0)..200 {
    seen = expect_true_sentences(odd_map(seed, 6), seed)
    unmet.retain(sentence => not seen.has(sentence))
  }

  expect unmet == []
}
