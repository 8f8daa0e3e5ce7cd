test "Gran is trusted after two kindnesses, and a fright then costs her nothing" {
  var trust = Trust()
  trust.note(:gran, :kindness)
  expect not trust.trusts(:gran)
  trust.note(:gran, :kindness)
  trust.note(:gran, :fright)
  expect trust.trusts(:gran) and not trust.trusts(:vicar)
}

test "a fright costs a stranger one point, if they have one" {
  var trust = Trust()
  trust.note(:boss, :fright)
  trust.note(:boss, :kindness)
  trust.note(:boss, :kindness)
  trust.note(:boss, :fright)
  expect trust.points(:boss) == 1
}
