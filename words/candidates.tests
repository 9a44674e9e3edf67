test "the holes between days are filled" {
  expect without_holes([3, 4, 7]) == [3, 4, 5, 6, 7]
  expect without_holes([31]) == [31]
  expect without_holes([]).is_empty()
}

test "the shortest part of the year leaves out the widest gap" {
  expect shortest_part_of_year([(2, 29), (3, 1)]) == :part_of_year((2, 29), (3, 1))
  expect shortest_part_of_year([(1, 5), (2, 29), (12, 30)]) == :part_of_year((12, 30), (2, 29))
  expect shortest_part_of_year([]) == :part_of_year((1, 1), (12, 31))
}
