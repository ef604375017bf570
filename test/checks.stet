// How the scripts in this folder check their answers and their speed. They're built as programs,
// so they can't use `expect`, or the helpers in tests/.

import turns { Ledger }

pub data Wrong { what: Text }

pub fn confirm(holds: Bool, what: Str) {
  if not holds { fail Wrong { what } }
}

pub fn table_of(ledger: Ledger) -> Text {
  ledger.standings().map(standing => "{standing.name} {standing.turns}").join(", ")
}

// Takes each step in turn, and prints how long they took. It gives up once that's over the limit.
pub fn time_steps<E>(title: Str, steps: Size, step: fn(Int) fails E, limit: Duration = 5s)
    fails E | Wrong {
  start = Clock.monotonic()
  for n in 0..steps {
    step(n)
    if Clock.monotonic() - start > limit { fail Wrong { what: "{title}: too slow, at step {n}" } }
  }

  Console.print("{title}: {Clock.monotonic() - start}")
}

// Times one call in the same way, and returns its answer.
pub fn time_call<T: Owned, E>(title: Str, call: fn() -> T fails E) -> T fails E | Wrong {
  var answer: T? = none
  time_steps(title, 1, _ => { answer = call() })
  answer else panic("the one step was taken")
}
