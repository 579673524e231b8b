// Shortens an author's affiliation marks as journals do, as in "1-3,5,6".

// The numbers from `first` to `last`, which may be just one.
data Run { first: Int, last: Int }

pub fn shortened(marks: [Int]) -> Text { runs_in(marks).map(printed).join(",") }

fn runs_in(marks: [Int]) -> List<Run> {
  claim written_out(result) == marks.sorted()
  claim every run in result { run.first <= run.last }

  // No run takes in someone else's institution.
  claim every run in result {
    every number in run.first..=run.last { marks.has(number) }
  }

  // Each run is as long as it can be.
  claim if marks.all_distinct(mark => mark) { have_gaps(result) }

  rising = marks.sorted()
  var runs = List<Run>()
  for at, mark in rising {
    invariant written_out(runs) == rising[..at]
    invariant every run in runs { run.first <= run.last }
    invariant every run in runs {
      every number in run.first..=run.last { marks.has(number) }
    }

    invariant if runs.size > 0 { at > 0 and runs[runs.size - 1].last == rising[at - 1] }
    invariant if marks.all_distinct(one => one) { have_gaps(runs) }

    if edit runs.last() is some(run) and run.last + 1 == mark {
      run.last = mark
    } else {
      runs.push(Run { first: mark, last: mark })
    }
  }

  runs
}

spec fn written_out(runs: [Run]) -> [Int] {
  runs.flat_map(run => range_list(run.first, run.last + 1))
}

spec fn have_gaps(runs: [Run]) -> Bool {
  every at in 1..runs.size { runs[at - 1].last + 1 < runs[at].first }
}

fn printed(run: Run) -> Text {
  match run.last - run.first {
    0 => "{run.first}"
    1 => "{run.first},{run.last}"
    else => "{run.first}-{run.last}"
  }
}
