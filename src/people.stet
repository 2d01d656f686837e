// Who goes on a tour.
import ./tour { Count }

// The guests, including a leader who travels free. The first `separate` of them asked for separate
// rooms, which is all of them if the party is no larger than that.
pub data Party { guests: Count, separate: Size = 0 }

// A party with its staff.
pub data Group { party: Party, guides: Count, drivers: Size }

pub type Role = guest | guide | driver

// Each role is counted from 0, and shown from 1.
pub data Person { role: Role, index: Int }

pub fn Person.label(self) -> Text { "{@role.name} {@index + 1}" }

pub fn numbered(role: Role, count: Int) -> List<Person> {
  require count >= 0
  claim result.size == count
  claim every index, person in result { person == Person { role, index } }
  claim every person: Person {
    times_in(result, person)
      == if person.role == role and 0 <= person.index < count { 1 } else { 0 }
  }

  var people = List<Person>()
  for index in 0..count { people.push(Person { role, index }) }
  people
}

pub spec fn times_in(people: [Person], person: Person) -> Int {
  people.count(other => other == person)
}

pub spec fn Group.has(self, person: Person) -> Bool {
  match person.role {
    :guest => 0 <= person.index < @party.guests
    :guide => 0 <= person.index < @guides
    :driver => 0 <= person.index < @drivers
  }
}

pub spec fn Party.asked_for_separate_room(self, person: Person) -> Bool {
  person.role == :guest and person.index < @separate
}
