import turns { Attendee, Entry, Occasion }

// These take names with spaces between them, as in "Ann Bob".

pub fn group(names: Str) -> List<Attendee> { names.words().map(name => Attendee { name }) }

pub fn occasion(present: Str, served: Str, burden: Int = 1) -> Entry {
  servers = served.words().map(name => "{name}")
  :occasion(Occasion { attendees: group(present), servers, burden })
}
