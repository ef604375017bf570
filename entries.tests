fn occasion(names: [Str], servers: [Str], burden: Int = 1) -> Entry {
  attendees = names.map(name => Attendee { name })
  :occasion(Occasion { attendees, servers: servers.map(name => "{name}"), burden })
}

expect occasion(["Ann", "Bob", "Ann"], ["Bob"]).check() fails :listed_twice("Ann")
expect occasion(["Ann", "Bob"], ["Bob", "Bob"]).check() fails :listed_twice("Bob")
expect occasion(["Ann"], []).check() fails :nobody_served
expect occasion([], []).check() fails :nobody_served
expect occasion(["Ann"], ["Ann", "Cy"]).check() fails :absent_server("Cy")
expect occasion(["Ann"], ["ann"]).check() fails :absent_server("ann")
expect occasion(["Ann"], ["Ann"], -1).check() fails :negative_burden

expect "{Problem.absent_server("Cy")}" == "Cy served, but isn't among the attendees"

test "any burden from zero up can be recorded" {
  occasion(["Ann", "Bob"], ["Bob"], each(0, 1, Int.max_value())).check()
}

test "someone who was exempt may have served after all" {
  attendees: List<Attendee> = [Attendee { name: "Ann", role: :exempt }]
  Entry.occasion(Occasion { attendees, servers: ["Ann"] }).check()
}
