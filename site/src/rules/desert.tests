import codec
import random
import sha256
import ./helpers { expect_well_drawn }
import ./maps
import ./model { Model }
import ./quarry { Order }

fn sites_of(grade: Grade) -> List<Site> { grade.plots().map(site_at) }

test "every site is well drawn, with its grade's number of seams, each of three blocks or more" {
  set_time_limit(120s)
  (grade, fewest, most) = each((Grade.easy, 5, 7), (Grade.medium, 8, 10), (Grade.hard, 11, 14))
  for site in sites_of(grade) {
    expect_well_drawn(site.map)
    wall = maps.read_terrain(site.map).wall
    expect fewest <= wall.seams().size <= most
    expect wall.seams().all(seam => wall.blocks(seam).size >= 3)
  }
}

test "no two sites have the same name, or the same map" {
  set_time_limit(120s)
  all = Grade.all.flat_map(sites_of) + sites.sites
  expect survey.size == 2997 and all.size == 3005
  expect Set.of(all.map(site => site.name)).size == all.size

  // Lettering the seams in another order wouldn't make a new map.
  shapes = all.map(site => {
    wall = maps.read_terrain(site.map).wall
    wall.seams().map(seam => wall.blocks(seam))
  })

  expect Set.of(shapes).size == all.size
}

// Links and saves rely on these sites. If this fails, put the sites back, and leave the hash alone.
test "no site has changed since the desert was opened" {
  set_time_limit(120s)
  var hash = sha256.Sha256()
  for site in Grade.all.flat_map(sites_of) {
    hash.add("{site.name} {site.style} {site.par} {site.map}")
  }

  expect codec.hex(hash.digest())
    == "bd77fcf96fb9d339d39317033eb495f0ad3121c9e9f4517076c117a6bf770ddc"
}

table design_of(style: sites.Style) -> Int {
  :temple(_)      => 0
  :crowsteps      => 1
  :obelisks       => 2
  :two_storeys(_) => 3
}

test "each grade's first hundred have twenty shapes of rock and floor, and all four designs" {
  hundred = each(Grade.easy, Grade.medium, Grade.hard).plots()[..100].map(site_at)
  cliffs =
    hundred.map(site => site.map.bytes.map(mark => if mark is '#' | '~' { mark } else { '.' }))
  expect Set.of(cliffs).size >= 20
  expect Set.of(hundred.map(site => design_of(site.style))).size == 4
}

// The model is too slow for every site, which test/desert.stet goes through.
const samples: List<Plot> = Grade.all.flat_map(grade => {
  grade.plots().filter(plot => plot.number % 50 == 0 or plot.number is 1 | 2 | 999)
})

test "the model wins a site in its par, and no orders win it sooner" {
  set_time_limit(120s)
  site = site_at(samples[each(0..samples.size)])
  expect Model(site.map).fewest_moves(site.par, model => model.offers()) == site.par
  expect Model(site.map).fewest_moves(site.par, model => model.orders()) == site.par
}

fn can_reach(map: Str, options: fn(Model) -> List<Order>, is_goal: fn(Model) -> Bool) -> Bool {
  var seen = Set<Model>(), waiting: List<Model> = [Model(map)]
  while waiting.pop() is some(model) {
    if is_goal(model) { return true }
    if seen.has(model) { continue }
    waiting.append(options(model).map(order => Model { ..model.after(order), moves: 0, carted: 0 }))
    seen.add(model)
  }

  false
}

fn is_cut_from_a_heap(model: Model, order: Order) -> Bool {
  (x, y) = (order.stance.x, order.stance.y)
  order.job is :cut(_) and y == model.tops[x] and y > model.floors[x]
}

test "the model can't win a site without cutting from a heap, and can strand her on a Hard one" {
  set_time_limit(120s)
  plot = samples[each(0..samples.size)]
  map = site_at(plot).map
  expect not can_reach(
    map,
    model => model.orders().filter(order => not is_cut_from_a_heap(model, order)),
    model => model.is_won(),
  )

  if plot.grade == :hard {
    expect can_reach(map, model => model.offers(), model => model.is_bare() and not model.is_won())
  }
}

fn makes_par_by_luck(site: Site, edit dice: random.Rng) -> Bool {
  var model = Model(site.map)
  for _ in 0..site.par {
    offers = model.offers()
    jobs = model.jobs().filter(job => offers.any(order => order.job == job))
    if jobs.is_empty() { break }
    job = jobs[dice.below(jobs.size)]
    ways = offers.filter(order => order.job == job)
    model = model.after(ways[dice.below(ways.size)])
  }

  model.is_won()
}

test "picking jobs at random seldom makes par" {
  set_time_limit(120s)
  (grade, percent) = each((Grade.easy, 10), (Grade.medium, 3), (Grade.hard, 1))
  var dice = random.new(1), wins = 0
  for site in sites_of(grade) {
    if makes_par_by_luck(site, edit dice) { wins += 1 }
  }

  expect wins * 100 < percent * last_number
}

test "a grade's tally counts its own wins, and the stars that each earned" {
  (first, second, last) = (Grade.hard.plots()[0], Grade.hard.plots()[1], Grade.hard.plots()[998])
  var records = Map<Text, Int>()
  for (plot, extra) in [(first, 0), (second, 1), (last, 5)] {
    records[plot.name()] = site_at(plot).par + extra
  }

  for name in ["Easy 1", "The Treasury", "Hard 0", "Hard 1000", "Hard 03"] { records[name] = 99 }
  expect tally(:hard, records) == Tally { won: 3, stars: 6 }
  expect tally(:medium, records) == Tally { won: 0, stars: 0 }
  expect tally(:easy, records) == Tally { won: 1, stars: 1 }
}
