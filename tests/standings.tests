import turns { Fraction, Ledger }
import ./helpers { occasion, table_of }

expect Ledger.new().standings().is_empty()

test "the standings start with the furthest behind, and ties go by name" {
  var ledger = Ledger.new()
  ledger.record("mon", occasion("Dee Cy Bob Ann", "Ann"))
  ledger.record("tue", occasion("Eve Cy", "Eve"))
  expect table_of(ledger) == "Cy -3/4, Bob -1/4, Dee -1/4, Eve 1/2, Ann 3/4"
}

test "names are told apart and ordered by their bytes" {
  var ledger = Ledger.new()
  ledger.record("mon", occasion("Émile ann p9 Zoe p10 Ann Cy", "Cy", burden: 7))
  expect table_of(ledger) == "Ann -1, Zoe -1, ann -1, p10 -1, p9 -1, Émile -1, Cy 6"
}

test "someone who is even isn't listed" {
  var ledger = Ledger.new()
  ledger.record("mon", occasion("Ann Bob", "Ann"))
  ledger.record("tue", occasion("Bob Cy", "Bob"))
  expect table_of(ledger) == "Cy -1/2, Ann 1/2"
}

test "the standings add up to zero after groups of every size up to 60" {
  var ledger = Ledger.new(), present = ""
  for size in 1..=60 {
    present.add(" p{size}")
    ledger.record("{size}", occasion(present, "p{size}"))
  }

  var sum = Fraction(0)
  for standing in ledger.standings() { sum = sum.add(standing.turns) }
  expect sum == Fraction(0)
  expect ledger.standing("p1").denominator.to_int() is none
  expect ledger.standing("p60") == Fraction(59, 60)
}
