// Everyone's running total, kept over one shared denominator so that adding to it needs no gcd.

part proofs/balances

import big { Integer }
import ./fraction { Fraction, divide_exactly, ratio }

// A turn is cut into `scale` equal parts, and each balance is a whole number of those.
pub type Balances { pub readonly scale: Integer, parts: Map<Text, Integer> }
  claim @scale.value() > 0
  claim @parts.values().sum(balance => balance.value()) == 0

  // Nobody who is even is kept, so those who have come and gone cost no time.
  claim has_no_zeros(@parts)

pub data Balance { name: Text, parts: Integer }

pub fn Balances.new() -> Balances {
  claim every name: Text { result.of(name) == 0 }

  Balances { scale: Integer.from_int(1), parts: Map() }
}

// Returns how many people aren't even.
pub fn Balances.size(self) -> Size { @parts.size }

// Returns a person's balance in parts, which is zero for a stranger.
pub fn Balances.get(self, name: Str) -> Integer {
  claim result.value() == @of(name)

  @parts.get(name) else Integer.from_int(0)
}

// Returns a person's balance in turns.
pub fn Balances.turns(self, name: Str) -> Fraction {
  claim result.is_ratio(@of(name), @scale.value())

  ratio(@get(name), @scale)
}

// Returns each balance that isn't zero, lowest first. Ties go by name, so that the order doesn't
// depend on how the balances came about.
pub fn Balances.uneven(self) -> List<Balance> {
  claim result.sum(balance => balance.parts.value()) == 0
  claim result.all_distinct(balance => balance.name)
  claim every balance in result {
    balance.parts.value() == @of(balance.name) and @of(balance.name) != 0
  }

  claim every name: Text {
    @of(name) == 0 or any balance in result { balance.name == name }
  }

  claim every i in 0..result.size {
    every j in 0..i { @is_listed_before(result[j].name, result[i].name) }
  }

  var found = @parts.map((name, parts) => Balance { name, parts })
  prove found.sum(balance => balance.parts.value()) == 0
  found.sort_with(is_lower)
  found
}

fn is_lower(a: Balance, b: Balance) -> Bool {
  claim result
    == (a.parts.value() < b.parts.value()
      or (a.parts.value() == b.parts.value() and a.name < b.name))

  proof a.parts.equals_by_value(b.parts)
  if a.parts == b.parts { a.name < b.name } else { a.parts.compare(b.parts) < 0 }
}

// Cuts the parts finer, until a turn can be shared evenly in this many ways. Nobody's balance
// changes in value.
pub fn Balances.grow_scale(edit self, ways: Integer) {
  proved require ways.value() > 0

  claim @scale.value() % ways.value() == 0
  claim @refines(old self)

  factor = missing_factor(@scale, ways)
  if factor.to_int() == 1 { return }
  multiply_each(edit @parts, factor)
  @scale = @scale.mul(factor)
}

// Returns the least that a scale has to be multiplied by, to be shared evenly in this many ways.
pub fn missing_factor(scale: Integer, ways: Integer) -> Integer {
  proved require scale.value() > 0, ways.value() > 0

  claim result.value() > 0 and scale.value() * result.value() % ways.value() == 0

  common = scale.magnitude.gcd(ways.magnitude).to_integer()
  factor = divide_exactly(ways, common)

  // `gcd` isn't proved, so this checks that its answer divides the scale too.
  rest = divide_exactly(scale, common)
  prove scale.value() * factor.value() == rest.value() * ways.value()
  factor
}

// Cuts a turn into this many parts instead, and frees any spare room. Each balance has to come to a
// whole number of them, and doesn't change in value.
pub fn Balances.set_scale(edit self, scale: Integer) {
  proved require scale.value() > 0

  claim @scale == scale
  claim every name: Text {
    @of(name) * (old self).scale.value() == (old self).of(name) * scale.value()
  }

  @parts.shrink_to_fit()
  if scale == @scale { return }
  multiply_each(edit @parts, scale)
  divide_each(edit @parts, @scale)
  @scale = scale
}

// Takes `charge` parts from each of one group, and gives `credit` parts to each of another.
pub fn Balances.transfer(
  edit self,
  charged: [Text],
  charge: Integer,
  credited: [Text],
  credit: Integer,
) {
  proved require charged.size * charge.value() == credited.size * credit.value()

  claim @scale == old @scale

  claim every name: Text {
    @of(name)
      == (old self).of(name)
        + credited.count_of(name) * credit.value()
        - charged.count_of(name) * charge.value()
  }

  add_to_each(edit @parts, charged, charge.neg())
  add_to_each(edit @parts, credited, credit)
}

fn multiply_each(edit parts: Map<Text, Integer>, factor: Integer) {
  claim total(parts) == total(old parts) * factor.value()
  claim every name: Text {
    balance_in(parts, name) == balance_in(old parts, name) * factor.value()
  }

  for _, edit balance in parts { balance = balance.mul(factor) }

  proof scaled_total(parts.values(), (old parts).values(), factor.value())
}

fn divide_each(edit parts: Map<Text, Integer>, divisor: Integer) {
  claim total(parts) * divisor.value() == total(old parts)
  claim every name: Text {
    balance_in(parts, name) * divisor.value() == balance_in(old parts, name)
  }

  for _, edit balance in parts { balance = divide_exactly(balance, divisor) }

  proof scaled_total((old parts).values(), parts.values(), divisor.value())
}

fn add_to_each(edit parts: Map<Text, Integer>, names: [Text], amount: Integer) {
  claim total(parts) == total(old parts) + names.size * amount.value()
  claim if has_no_zeros(old parts) { has_no_zeros(parts) }

  claim every name: Text {
    balance_in(parts, name) == balance_in(old parts, name) + names.count_of(name) * amount.value()
  }

  for at, name in names {
    invariant total(parts) == total(old parts) + at * amount.value()
    invariant if has_no_zeros(old parts) { has_no_zeros(parts) }

    invariant every other: Text {
      balance_in(parts, other)
        == balance_in(old parts, other) + names[..at].count_of(other) * amount.value()
    }

    sum = if parts.get(name) is some(balance) { balance.add(amount) } else { amount }
    if sum.is_zero() { parts.swap_remove(name) } else { parts[name] = sum }
  }
}

// A person's balance in parts.
pub spec fn Balances.of(self, name: Str) -> Int { balance_in(@parts, name) }

// Whether one person's balance is lower than another's, or is the same and their name comes first.
pub spec fn Balances.is_listed_before(self, name: Str, other: Str) -> Bool {
  @of(name) < @of(other) or (@of(name) == @of(other) and name < other)
}

// Whether these are the same balances as `coarser`, with each of its parts cut into equal pieces.
pub spec fn Balances.refines(self, coarser: Balances) -> Bool {
  factor = @scale.value() / coarser.scale.value()
  @scale.value() == coarser.scale.value() * factor
    and every name: Text { @of(name) == coarser.of(name) * factor }
}

spec fn balance_in(parts: Map<Text, Integer>, name: Str) -> Int {
  if parts.get(name) is some(balance) { balance.value() } else { 0 }
}

spec fn has_no_zeros(parts: Map<Text, Integer>) -> Bool {
  every _, balance in parts { balance.value() != 0 }
}

spec fn total(parts: Map<Text, Integer>) -> Int { parts.values().sum(balance => balance.value()) }
