// Shortens an author's affiliation marks as journals do, as in "1-3,5,6".

// The numbers from `first` to `last`, which may be just one.
data Run { first: Int, last: Int }

pub fn shortened(marks: [Int]) -> Text { runs_in(marks).map(printed).join(",") }

fn runs_in(marks: [Int]) -> List<Run> {
  var runs = List<Run>()
  for mark in marks.sorted() {
    if edit runs.last() is some(run) and run.last + 1 == mark {
      run.last = mark
    } else {
      runs.push(Run { first: mark, last: mark })
    }
  }

  runs
}

fn printed(run: Run) -> Text {
  match run.last - run.first {
    0 => "{run.first}"
    1 => "{run.first},{run.last}"
    else => "{run.first}-{run.last}"
  }
}
