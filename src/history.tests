import ./parser
import ./reverse { Reverse }

// Version 3 changes nothing.
const late_code = """
  version 1  field st codes 1, 2
  version 2  allow st 3
  version 3
  version 4  map st 3 => 1
  version 5  rename st to status
  """

fn is_lossless(from: Str, to: Str) -> Bool {
  span = parser.parse(late_code).between(from, to)
  Reverse.of(span.compile()) is not none
}

test "a merge is a loss only for the pairs that start with both codes and go through it" {
  expect is_lossless("1", "5") and is_lossless("2", "3") and is_lossless("4", "5")
  expect not is_lossless("2", "4") and not is_lossless("3", "5")
}

test "a pair needs two versions, in the order of the history and not of their names" {
  history = parser.parse("version 9 field a text  version 10 move a to b  version 1 move b to c")
  expect history.between("9", "10").changes() == [Change.move("a", "b")]
  expect history.between("10", "1").changes() == [Change.move("b", "c")]
  expect history.between("1", "9") fails BadVersion { .. }
  expect history.between("10", "10") fails BadVersion { .. }
  expect history.between("", "10") fails BadVersion { .. }
}
