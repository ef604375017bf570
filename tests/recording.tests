import turns { Fraction, Ledger }
import ./helpers { occasion }

test "everyone present is charged equally, and the server is credited" {
  var ledger = Ledger.new()
  ledger.record("mon", occasion("Ann Bob Cy", "Ann"))
  expect ledger.standing("Ann") == Fraction(2, 3)
  expect ledger.standing(each("Bob", "Cy")) == Fraction(-1, 3)
  expect ledger.standing("Dee") == Fraction(0)
}

test "missing an occasion changes nothing" {
  var ledger = Ledger.new()
  ledger.record("mon", occasion("Ann Bob Cy", "Ann"))
  ledger.record("tue", occasion("Ann Bob", "Bob"))
  expect ledger.standing(each("Ann", "Bob")) == Fraction(1, 6)
  expect ledger.standing("Cy") == Fraction(-1, 3)
}

test "several servers share the credit for the burden" {
  var ledger = Ledger.new()
  ledger.record("mon", occasion("Ann Bob Cy Dee Eve", "Ann Bob", burden: 7))
  expect ledger.standing(each("Ann", "Bob")) == Fraction(21, 10)
  expect ledger.standing("Eve") == Fraction(-7, 5)
}

test "serving only yourself earns nothing" {
  var ledger = Ledger.new()
  ledger.record("mon", occasion("Ann", "Ann"))
  expect ledger.standing("Ann") == Fraction(0)
}

test "the largest burdens don't overflow" {
  var ledger = Ledger.new()
  for day in 0..3 {
    ledger.record("{day}", occasion("Ann Bob", "Ann", Int.max_value()))
  }

  expect "{ledger.standing("Bob")}" == "-27670116110564327421/2"
}

test "a refused record changes nothing" {
  var ledger = Ledger.new()
  ledger.record("mon", occasion("Ann Bob", "Ann"))
  expect ledger.record("mon", occasion("Ann Bob Cy", "Ann")) fails :id_in_use("mon")
  expect ledger.record("tue", occasion("Ann Bob", "Cy")) fails :absent_server("Cy")
  expect ledger.get("mon") == occasion("Ann Bob", "Ann") and ledger.get("tue") is none
  expect ledger.standing("Ann") == Fraction(1, 2)
}
