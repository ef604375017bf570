fn integer(n: Int) -> Integer { Integer.from_int(n) }

test "cutting the parts finer changes nobody's balance" {
  var balances = Balances.new()
  balances.grow_scale(integer(4))
  balances.transfer(["Ann", "Bob"], integer(1), ["Ann"], integer(2))
  balances.grow_scale(integer(each(1, 2, 3, 6)))
  expect balances.turns("Ann") == Fraction(1, 4)
  expect balances.turns("Bob") == Fraction(-1, 4)
  expect balances.turns("Cy") == Fraction(0)
}

test "the parts are no finer than they have to be" {
  var balances = Balances.new()
  for ways in [4, 6, 4, 3, 12] { balances.grow_scale(integer(ways)) }
  expect balances.scale == integer(12)
}

test "cutting a turn into other parts changes nobody's balance" {
  var balances = Balances.new()
  balances.grow_scale(integer(12))
  balances.transfer(["Ann", "Bob"], integer(3), ["Ann"], integer(6))
  scale = integer(each(4, 8, 12, 20))
  balances.set_scale(scale)
  expect balances.scale == scale
  expect balances.turns("Ann") == Fraction(1, 4) and balances.turns("Bob") == Fraction(-1, 4)
}

test "someone who is even again takes up no room" {
  var balances = Balances.new()
  balances.transfer(["Guest", "Bob"], integer(1), ["Ann"], integer(2))
  balances.transfer(["Ann"], integer(1), ["Guest"], integer(1))
  balances.transfer(["Cy"], integer(0), ["Dee"], integer(0))
  expect balances.parts.keys().sorted() == ["Ann", "Bob"]
}
