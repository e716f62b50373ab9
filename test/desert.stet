// Goes through every game on every site of the desert, to check what the survey says of it.
import parallel
import /site/src/rules/desert
import /site/src/rules/plots { Grade, Plot }
import /site/src/rules/sites { Site }
import /site/src/rules/solver { Search }
import /tools/survey/judge

fn moves_by_hints(site: Site) -> Int? {
  var search = Search(site.quarry(), [])
  loop {
    verdict = search.advance() else continue
    return if verdict is :finish(spots) { spots.size } else { none }
  }
}

fn fault_in(plot: Plot) -> Text? {
  site = desert.site_at(plot)
  found = judge.findings_if_fit(site.map, plot.grade) catch flaw {
    return "{site.name}: {flaw.name}"
  }

  if found.par != site.par { return "{site.name}: its par should be {found.par}" }
  if found.luck >= judge.most_luck(plot.grade) { return "{site.name}: luck makes par too often" }
  if moves_by_hints(site) != site.par { return "{site.name}: the hints don't make par" }
  none
}

fn main() {
  all = Grade.all.flat_map(grade => grade.plots())
  faults = parallel.map(all, plot => fault_in(plot)).filter_map(fault => fault)
  for fault in faults { Console.print(fault) }
  if not faults.is_empty() { panic("some sites aren't as the survey says") }
  Console.print("{all.size} sites are as the survey says")
}
