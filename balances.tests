fn whole(n: Int) -> Integer { Integer.from_int(n) }

test "cutting the parts finer changes nobody's balance" {
  var balances = Balances.new()
  balances.grow_scale(whole(4))
  balances.transfer(["Ann", "Bob"], whole(1), ["Ann"], whole(2))
  balances.grow_scale(whole(each(1, 2, 3, 6)))
  expect balances.turns("Ann") == Fraction(1, 4)
  expect balances.turns("Bob") == Fraction(-1, 4)
  expect balances.turns("Cy") == Fraction(0)
}

test "the parts are no finer than they have to be" {
  var balances = Balances.new()
  for ways in [4, 6, 4, 3, 12] { balances.grow_scale(whole(ways)) }
  expect balances.scale == whole(12)
}

test "cutting a turn into other parts changes nobody's balance" {
  var balances = Balances.new()
  balances.grow_scale(whole(12))
  balances.transfer(["Ann", "Bob"], whole(3), ["Ann"], whole(6))
  scale = whole(each(4, 8, 12, 20))
  balances.set_scale(scale)
  expect balances.scale == scale
  expect balances.turns("Ann") == Fraction(1, 4) and balances.turns("Bob") == Fraction(-1, 4)
}

test "someone who is even again takes up no room" {
  var balances = Balances.new()
  balances.transfer(["Guest", "Bob"], whole(1), ["Ann"], whole(2))
  balances.transfer(["Ann"], whole(1), ["Guest"], whole(1))
  balances.transfer(["Cy"], whole(0), ["Dee"], whole(0))
  expect balances.parts.keys().sorted() == ["Ann", "Bob"]
}
