import ./plain_credits

test "marks rise as numbers, and not as text" {
  expect shortened([13, 6, 15]) == "6,13,15"
  expect shortened([100, 10, 2]) == "2,10,100"
}

test "three or more in a row get a hyphen, and two keep their comma" {
  expect shortened([8]) == "8"
  expect shortened([9, 8]) == "8,9"
  expect shortened([8, 9, 10]) == "8-10"
  expect shortened([10_000, 9_998, 9_997, 9_999]) == "9997-10000"
}

test "a run stops at a missing number" {
  expect shortened([1, 3, 5]) == "1,3,5"
  expect shortened([1, 2, 4, 5]) == "1,2,4,5"
  expect shortened([7, 1, 6, 2, 5, 3]) == "1-3,5-7"
}

fn read_back(text: Str) -> List<Int> {
  var marks = List<Int>()
  for part in text.split(',') {
    ends = part.split('-').map(end => end.to_int() else panic("each end is a number"))
    for mark in ends[0]..=ends[ends.size - 1] { marks.push(mark) }
  }

  marks
}

test "every choice among twelve institutions reads back as just those, once each" {
  numbers = List.filled_by(12, at => at + 1)
  for choice in 1..(1 << 12) {
    own = numbers.filter(number => ((choice >> (number - 1)) & 1) == 1)
    text = shortened(own.reversed())
    expect read_back(text) == own
    expect text == plain_credits.marks_text(own)
  }
}
