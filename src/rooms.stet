// Gives everyone a bed for one night.
import ./people { Group, Party, Person, numbered, times_in }
import ./tour { Count, is_just_enough }

pub table RoomKind | label: Str {
  single           | "single room"
  twin             | "twin room"
  staff            | "staff room"
}

pub data Room { kind: RoomKind, sleepers: List<Person> }

spec fn beds_of(rooms: [Room], person: Person) -> Int {
  rooms.sum(room => times_in(room.sleepers, person))
}

// No room is empty or overfull, and guests and staff never share.
spec fn Room.is_proper(self, staff_beds: Int) -> Bool {
  fits = match @kind {
    :single => @sleepers.size == 1
    :twin => @sleepers.size == 2
    :staff => 1 <= @sleepers.size <= staff_beds
  }

  fits and every person in @sleepers { (person.role == :guest) == (@kind != :staff) }
}

// Each member of the group has exactly one bed, and nobody else has any.
pub spec fn everyone_has_a_bed(group: Group, rooms: [Room], staff_beds: Int) -> Bool {
  (every person: Person {
    beds_of(rooms, person) == if group.has(person) { 1 } else { 0 }
  }) and every room in rooms { room.is_proper(staff_beds) }
}

pub spec fn separate_guests_sleep_alone(party: Party, rooms: [Room]) -> Bool {
  every room in rooms {
    every person in room.sleepers {
      if party.asked_for_separate_room(person) { room.sleepers.size == 1 }
    }
  }
}

spec fn count_of_kind(rooms: [Room], kind: RoomKind) -> Int {
  rooms.count(room => room.kind == kind)
}

// The guests who will share are all paired, apart from one if their number is odd.
spec fn sharers_are_paired(party: Party, rooms: [Room]) -> Bool {
  sharers = max(party.guests - party.separate, 0)
  count_of_kind(rooms, :twin) == sharers / 2
    and count_of_kind(rooms, :single) == party.guests - sharers + sharers % 2
}

pub spec fn no_room_is_spare(group: Group, rooms: [Room], staff_beds: Int) -> Bool {
  sharers_are_paired(group.party, rooms)
    and is_just_enough(count_of_kind(rooms, :staff), staff_beds, group.guides + group.drivers)
}

pub fn assign_rooms(group: Group, staff_beds: Count) -> List<Room> {
  claim everyone_has_a_bed(group, result, staff_beds)
  claim separate_guests_sleep_alone(group.party, result)
  claim no_room_is_spare(group, result, staff_beds)

  staff = numbered(:guide, group.guides) + numbered(:driver, group.drivers)
  guest_rooms(group.party) + staff_rooms(staff, staff_beds)
}

// Pairs the guests who will share. One who is left over gets a single room.
fn guest_rooms(party: Party) -> List<Room> {
  claim every person: Person {
    beds_of(result, person)
      == if person.role == :guest and 0 <= person.index < party.guests { 1 } else { 0 }
  }

  claim every room in result { room.kind != :staff and room.is_proper(0) }
  claim separate_guests_sleep_alone(party, result)
  claim sharers_are_paired(party, result)

  var rooms = List<Room>(), next = 0
  while next < party.guests {
    invariant count_of_kind(rooms, :single) + 2 * count_of_kind(rooms, :twin) == next
    invariant next == party.guests or count_of_kind(rooms, :single) == min(next, party.separate)

    guest = Person { role: :guest, index: next }
    if next < party.separate or next == party.guests - 1 {
      rooms.push(Room { kind: :single, sleepers: [guest] })
      next += 1
    } else {
      rooms.push(Room { kind: :twin, sleepers: [guest, Person { role: :guest, index: next + 1 }] })
      next += 2
    }
  }

  rooms
}

fn staff_rooms(staff: [Person], beds: Count) -> List<Room> {
  proved require every person in staff { person.role != :guest }
  claim every person: Person { beds_of(result, person) == times_in(staff, person) }
  claim every room in result { room.kind == :staff and room.is_proper(beds) }
  claim is_just_enough(result.size, beds, staff.size)

  var rooms = List<Room>(), next = 0
  while next < staff.size {
    invariant next == min(rooms.size * beds, staff.size)

    end = next + min(beds, staff.size - next)
    rooms.push(Room { kind: :staff, sleepers: staff[next..end] })
    next = end
  }

  rooms
}
