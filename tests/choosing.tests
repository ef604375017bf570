import turns { Attendee, Choice, Ledger, Role }
import ./helpers { group, member, occasion, sample, table_of }

test "the attendee who is furthest behind is recommended" {
  expect table_of(sample()) == "Dee -13/12, Cy -1/12, Bob 5/12, Ann 3/4"
  expect sample().choose(group("Ann Dee Cy")) == Choice { recommended: ["Dee"], servers: ["Dee"] }
  expect sample().choose(group("Ann Bob Cy")).recommended == ["Cy"]
  expect sample().choose(group("Ann Bob Newcomer")).recommended == ["Newcomer"]
}

test "a tie goes to whoever is listed first" {
  expect Ledger.new().choose(group("Cy Ann Bob")).recommended == ["Cy"]
}

// A sort may treat a long list differently from a short one.
test "a tie goes to whoever is listed first, in a group of any size" {
  size = each(2, 6, 21, 70, 300)
  names = List.filled_by(size, n => "p{(n + 1) * 101 % 307}")
  choice = Ledger.new().choose(names.map(name => member(name, 1, :volunteer)))
  expect choice == Choice { recommended: names, servers: names }
}

test "someone who is exempt is passed over, but still needs a seat" {
  attendees: List<Attendee> = [member("Dee", 4, :exempt), member("Bob", 2), member("Cy", 2)]
  expect sample().choose(attendees).recommended == ["Cy", "Bob"]
}

test "more are added until the group is carried" {
  others: List<Attendee> = [member("Ann", 4), member("Bob", 1), member("Cy", 1)]
  expect sample().choose(others + [member("Dee", each(4, Int.max_value()))]).servers == ["Dee"]
  expect sample().choose(others + [member("Dee", 3)]).servers == ["Dee", "Cy"]
  expect sample().choose(others + [member("Dee", 1)]).servers == ["Dee", "Cy", "Bob", "Ann"]
}

test "a volunteer serves, without changing whose turn it is" {
  choice = sample().choose(group("Bob Cy Dee") + [member("Ann", 4, :volunteer)])
  expect choice == Choice { recommended: ["Dee"], servers: ["Ann"] }
}

test "a volunteer with too little room is joined by whoever is furthest behind" {
  expect sample().choose(group("Bob Cy Dee") + [member("Ann", 2, :volunteer)]).servers
    == ["Ann", "Dee"]
}

test "when there are more volunteers than it takes, those furthest behind serve" {
  volunteers: List<Attendee> = [member("Ann", 4, :volunteer), member("Bob", 4, :volunteer)]
  expect sample().choose(volunteers + group("Dee")).servers == ["Bob"]
}

test "a group that can't be served is refused" {
  expect sample().choose([]) fails :nobody_able
  expect sample().choose([member("Ann", 4, :exempt)]) fails :nobody_able
  expect sample().choose(group("Ann Bob Ann")) fails :listed_twice("Ann")
  expect sample().choose([
    member("Ann", 1),
    member("Bob", 4, :exempt),
    member("Cy", 4, :exempt),
  ]) fails :too_little_room(2)
}

test "a refusal says how many seats are missing" {
  riders = List.filled_by(each(1, 3, 40), n => member("p{n}", 4, :exempt))
  expect sample().choose(riders + [member("Ann", 1)]) fails :too_little_room(short_by)
    and short_by == riders.size
}

test "a name that's listed twice is refused, even if it's exempt or isn't needed" {
  expect sample().choose(group("Ann Dee") + [member("Ann", 4, each(Role.all))]) fails :listed_twice(
    "Ann"
  )
}

test "a group that never changes takes turns in rotation" {
  var ledger = Ledger.new(), drivers = List<Text>()
  for day in 0..6 {
    driver = ledger.choose(group("Ann Bob Cy")).servers[0]
    ledger.record("{day}", occasion("Ann Bob Cy", driver))
    drivers.push(driver)
  }

  expect drivers.join(" ") == "Ann Bob Cy Ann Bob Cy"
}
