import turns { Ledger }
import ./helpers { occasion, table_of }

fn two_days(monday: Str, driver: Str) -> Ledger {
  var ledger = Ledger.new()
  ledger.record("mon", occasion(monday, driver))
  ledger.record("tue", occasion("Ann Bob", "Bob"))
  ledger
}

test "a correction gives the same standings as getting it right, and a misspelled name is gone" {
  var ledger = two_days("Ann Bbo Cy Dee Eve", "Bbo")
  ledger.correct("mon", occasion("Ann Bob Cy", "Ann"))
  expect table_of(ledger) == "Cy -1/3, Ann 1/6, Bob 1/6"
  expect ledger.standings() == two_days("Ann Bob Cy", "Ann").standings()
  expect ledger.ids() == ["mon", "tue"]
}

test "an erased record leaves no trace, and its id is free again" {
  var ledger = two_days("Ann Bob Cy", "Ann")
  ledger.record("wed", occasion("Ann", "Ann"))
  ledger.erase("mon")
  expect table_of(ledger) == "Ann -1/2, Bob 1/2"
  ledger.record("mon", occasion("Ann Bob", "Ann"))
  expect table_of(ledger) == ""
  expect ledger.ids() == ["tue", "wed", "mon"]
}

test "a refused correction changes nothing" {
  var ledger = two_days("Ann Bob Cy", "Ann")
  expect ledger.correct("sun", occasion("Ann", "Ann")) fails :no_such_record("sun")
  expect ledger.erase("sun") fails :no_such_record("sun")
  expect ledger.correct("mon", occasion("Ann Bob", "Cy")) fails :absent_server("Cy")
  expect ledger.get("mon") == occasion("Ann Bob Cy", "Ann")
  expect table_of(ledger) == "Cy -1/3, Ann 1/6, Bob 1/6"
}
