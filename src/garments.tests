import ./samples { navy }

test "piles are compared size by size" {
  packed = navy([3, 1, 2])
  wanted = navy([2, 2, 2])
  expect packed.total() == wanted.total() and packed != wanted
  expect packed.beyond(wanted) == navy([1])
  expect wanted.beyond(packed) == navy([0, 1])
  expect packed.overlap(wanted) == 5
}

test "it doesn't matter in what order a pile was filled" {
  var pile = navy([0, 0, 2])
  pile.add_all(navy([1, 0, 1]))
  expect pile == navy([1, 0, 3])
  expect pile.key() == navy([1, 0, 3]).key()
}

test "only a pile of one size has an only garment" {
  expect navy([0, 5]).only_garment() == Garment { color: "Navy", size: "M" }
  expect navy([1, 5]).only_garment() is none
  expect Pile().only_garment() is none
}

test "a quantity is a whole number up to a billion" {
  expect parse_quantity("1000000000") == 1_000_000_000
  expect parse_quantity(each("", "-1", "+1", "1.5", "1,000", "1000000001")) is none
}
