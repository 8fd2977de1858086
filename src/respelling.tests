test "a respelling that only changes vowels has a cost of its own" {
  costs = Costs { edit: 10, vowels: 3 }
  expect respelling_cost("peace".char_list(), "piece", 2, costs) == 3
  expect respelling_cost("peace".char_list(), "place", 1, costs) == 10
  expect respelling_cost("tea".char_list(), "te", 1, costs) == 10
  expect respelling_cost("te".char_list(), "tea", 1, costs) == 10
  expect respelling_cost("then".char_list(), "than", 1, Costs { edit: 2, vowels: 3 }) == 2
}
