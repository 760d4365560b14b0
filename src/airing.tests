test "N of M is a part exactly when 1 <= N <= M <= 99" {
  for total in 0..=101 {
    for number in 0..=101 {
      read = Part.parse("{number} of {total}").map(part => (part.number, part.total))
      expect read == if 1 <= number <= total <= 99 { (number, total) } else { none }
    }
  }
}

test "a part that's written any other way is refused" {
  text = each(
    "2/3",
    "2",
    "2 of",
    "of 3",
    "02 of 3",
    "2 of 03",
    "+2 of 3",
    "2 OF 3",
    "2  of 3",
    "2 of\t3",
    "2of3",
    "2 of 3 of 4",
    "part 2 of 3",
    "２ of ３",
    "1 of 99999999999999999999",
  )
  expect Part.parse(text) is none
}
