test "numbers read back at every width, and take no more bits than that" {
  width = each(0..=56)
  largest = (1 << width) - 1
  numbers = List<Number>.filled_by(24, i => [largest, 0, largest / 3, largest, largest / 2][i % 5])
  packed = PackedNumbers.new(numbers)
  expect List<Number>.filled_by(24, i => packed.at(i)) == numbers
  var visited = List<Number>()
  packed.each_in(3, 24, (_, number) => visited.push(number))
  expect visited == numbers[3..]
  expect packed.memory_size() == 3 * width + 8
}
