// Finds the first fit draft for each plot of the desert, and prints site/src/rules/survey.txt.
import parallel
import /site/src/rules/drafts
import /site/src/rules/plots { Grade, Plot }
import ./judge

const plots_per_line = 10

// This gives "attempt:par".
fn survey(plot: Plot) -> Text {
  var attempt = 0
  loop {
    par = judge.par_if_chosen(drafts.draft(plot, attempt).map, plot.grade) catch _ {
      attempt += 1
      continue
    }

    return "{attempt}:{par}"
  }
}

fn main() {
  for grade in Grade.all {
    for line in parallel.map(grade.plots(), plot => survey(plot)).chunks(plots_per_line) {
      Console.print(line.join(" "))
    }
  }
}
