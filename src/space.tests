test "a row picks one value at each position that has a choice" {
  space = Space<Text>.new([["oak", "ash"], ["red"], ["s", "m", "l"]])
  expect space.free == [0, 2] and space.sizes == [2, 3]
  expect space.candidate([1, 2]) == ["ash", "red", "l"]
}

test "a value that's listed twice counts once" (first: u8, rest: List<u8>) {
  listed = [first] + rest
  space = Space<u8>.new([listed])
  expect space.values == [Set.of(listed).keys()]
}

test "a position with nothing to choose from is refused" {
  expect Space<Int>.new([[1], []]) fails :no_values(1)
}

test "NaN is refused as a value" {
  expect Space<F64>.new([[0.5], [1.0, 0.0 / 0.0]]) fails :not_a_number(1)
}

test "a candidate's row is found whichever row was thought likely" {
  space = Space<Text>.new([["oak", "ash"], ["red"], ["s", "m", "l"]])
  likely = [each(0..2), each(0..3)]
  row = [each(0..2), each(0..3)].list()
  expect space.find_row(space.candidate(row), likely) == row
}

test "a candidate has no row if a value isn't allowed, even at a pinned position" {
  space = Space<F64>.new([[0.5, 1.0], [2.0]])
  nan = 0.0 / 0.0
  expect space.find_row(each([2.0, 2.0], [0.5, 1.0], [nan, 2.0], [0.5, nan]), [0]) is none
}
