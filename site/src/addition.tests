fn line(numbers: [Int], stamps: [Int], from: Size, to: Size) -> List<Int?> {
  values = numbers.map(number => some(Integer.from_int(number)))
  line_through(values, stamps, from, to).map(value => value?.to_int())
}

// That's 10, 20 and 50, each times the 4 units between the ends.
expect line([10, 11, 50], [0, 1, 4], 0, 2) == [40, 80, 200]
expect line([0, 5, 3, 9, 9], [0, 1, 2, 3, 4], 1, 2) == [none, 5, 3, 1, -1]
