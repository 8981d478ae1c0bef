test "a target may climb to the top, and then only go down" {
  expect is_safe("a", each(".", "./", "a", "./b", "b/", "b//c", "b/.", "...", "..b/c..", "~"))
  expect is_safe("d/a", each("..", "../", "../.", "./..", ".//..", "./../no such/", "../d/a"))
  expect is_safe("d/e/a", each("../..", "..//../b"))
}

test "any other target is unsafe" {
  expect not is_safe("d/a", each("/", "/etc/passwd", "//b"))
  expect not is_safe("d/a", each("b/./c", "././b", "b/./", ".././b"))
  expect not is_safe("d/a", each("b/..", "b/../c", "../d/..", "b//..", ".../.."))
  expect not is_safe("d/a", each("../..", "../../x", "./..//.."))
  expect not is_safe("a", each("..", "../", "./..", "../red-1/b"))
}
