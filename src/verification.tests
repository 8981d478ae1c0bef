import ./listing { Listing }
import ./samples { file, folder }

test "only the listed bytes pass" {
  pieces = Listing([file("a", "one"), folder("b"), file("c", ""), file("d", "two")]).pieces
  expect passes_check(pieces, "onetwo")
  expect not passes_check(pieces, each("", "one", "onetw", "onetwo!", "twoone", "oneTwo"))
}
