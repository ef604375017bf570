import ./tests/helpers { occasion }

expect occasion("Ann Bob Ann", "Bob").check() fails :listed_twice("Ann")
expect occasion("Ann Bob", "Bob Bob").check() fails :listed_twice("Bob")
expect occasion("Ann", "").check() fails :nobody_served
expect occasion("", "").check() fails :nobody_served
expect occasion("Ann", "Ann Cy").check() fails :absent_server("Cy")
expect occasion("Ann", "ann").check() fails :absent_server("ann")
expect occasion("Ann", "Ann", -1).check() fails :negative_burden

expect "{Problem.listed_twice("Cy")}" == "Cy is listed twice"
expect "{Problem.nobody_served}" == "nobody is listed as having served"
expect "{Problem.absent_server("Cy")}" == "Cy served, but isn't among the attendees"
expect "{Problem.negative_burden}" == "the burden is negative"
expect "{Problem.negative_payment}" == "the payment is negative"
expect "{Problem.id_in_use("mon")}" == "there's already a record called mon"
expect "{Problem.no_such_record("mon")}" == "there's no record called mon"
expect "{Problem.nobody_able}" == "nobody present is able to serve"
expect "{Problem.no_seat("Cy")}" == "Cy has no seat"
expect "{Problem.two_seats("Cy")}" == "Cy has two seats"
expect "{Problem.absent_in_car("Zed")}" == "Zed is in a car, but isn't among the attendees"
expect "{Problem.server_without_car("Cy")}" == "Cy is listed as a server, but didn't drive"
expect "{Problem.unlisted_driver("Cy")}" == "Cy drove, but isn't among the servers"
expect "{Problem.no_such_name("Anne")}" == "no record holds the name Anne"

expect "{Problem.would_be_listed_twice("Ann", "mon")}"
  == "Ann would be listed twice in the record called mon"

expect "{Problem.too_little_room(1)}"
  == "there's no room for 1 person, even if everyone able serves"

expect "{Problem.too_little_room(3)}"
  == "there's no room for 3 people, even if everyone able serves"

test "any burden from zero up can be recorded" {
  occasion("Ann Bob", "Bob", each(0, 1, Int.max_value())).check()
}

test "someone who was exempt may have served after all" {
  attendees: List<Attendee> = [Attendee { name: "Ann", role: :exempt }]
  Entry.occasion(Occasion { attendees, servers: ["Ann"] }).check()
}
