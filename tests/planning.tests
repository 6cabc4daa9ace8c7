import regenerating { Code, Problem }
import ./helpers/encoded_collections { Encoded }

fn helpers(lost: Int, costs: [Int?]) -> List<Int> {
  manifest = Encoded.new(Code.new(6, 2, 3, block_size: 1), "folio").manifest
  regenerating.plan_repair(manifest, lost, costs).helpers
}

test "the cheapest available libraries help" {
  expect helpers(0, [none, 50, 10, none, 40, 20]) == [2, 5, 4]
}

test "the lost library doesn't help itself, however cheap it is" {
  expect helpers(2, [9, 8, 0, 7, 6, 5]) == [5, 4, 3]
}

test "a tie goes to the lower number" { expect helpers(1, [7, 7, 7, 7, 3, 7]) == [4, 0, 2] }

test "a cost can be any number" {
  (least, most) = (Int.min_value(), Int.max_value())
  expect helpers(5, [most, none, least, none, 0, none]) == [2, 4, 0]
}

test "a repair that can't be done is refused" {
  expect helpers(0, [1, 1, 1, none, none, none]) fails Problem.too_few_helpers(2, 3)
  expect helpers(0, [1, 1, 1, 1, 1]) fails Problem.wrong_cost_count(5, 6)
  expect helpers(6, [1, 1, 1, 1, 1, 1]) fails Problem.no_such_library(6)
  expect helpers(-1, [1, 1, 1, 1, 1, 1]) fails Problem.no_such_library(-1)
}
