// The sites of the desert. Finding a fit one can take minutes, so tools/survey has done that for
// every plot, and a site only has to be drawn.
import ./drafts
import ./plots { Grade, Plot, last_number }
import ./progress
import ./sites { Site }

// Which of a plot's drafts was chosen, and its par.
data Entry { attempt: Int, par: Int }

const survey_text: Str = embed "survey.txt"
const survey: List<Entry> = survey_text.words().list().map(read_entry)

fn read_entry(text: Str) -> Entry {
  (attempt, par) = text.cut(':')
  Entry {
    attempt: attempt.to_int() else panic("the survey has an entry with no attempt"),
    par: par?.to_int() else panic("the survey has an entry with no par"),
  }
}

fn entry_for(plot: Plot) -> Entry { survey[Int(plot.grade) * last_number + plot.number - 1] }

pub fn site_at(plot: Plot) -> Site {
  Entry { attempt, par } = entry_for(plot)
  draft = drafts.draft(plot, attempt)
  Site { name: plot.name(), advice: "", style: draft.style, par, map: draft.map }
}

pub data Tally { won: Int, stars: Int }

// `records` has the fewest moves for each site that's won, by its name.
pub fn tally(grade: Grade, records: Map<Text, Int>) -> Tally {
  earned = grade.plots().filter_map(plot => {
    records.get(plot.name()).map(moves => progress.stars(moves, entry_for(plot).par))
  })

  Tally { won: earned.size, stars: earned.sum() }
}
