fn rooming_list(party: Party, guides: Count, drivers: Size, staff_beds: Count) -> List<Text> {
  rooms = assign_rooms(Group { party, guides, drivers }, staff_beds)
  rooms.map(room => "{room.kind.name}: {room.sleepers.map(person => person.label()).join(", ")}")
}

test "a guest who is left over isn't put with one who asked for a separate room" {
  expect rooming_list(Party { guests: 4, separate: 1 }, 1, 0, 2)
    == ["single: guest 1", "twin: guest 2, guest 3", "single: guest 4", "staff: guide 1"]
}

test "in a small party, everyone may have a separate room" {
  expect rooming_list(Party { guests: 2, separate: each(2, 5) }, 1, 0, 2)
    == ["single: guest 1", "single: guest 2", "staff: guide 1"]
}

test "guides and drivers fill staff rooms together" {
  expect rooming_list(Party { guests: 2 }, 1, 2, 2)
    == ["twin: guest 1, guest 2", "staff: guide 1, driver 1", "staff: driver 2"]
  expect rooming_list(Party { guests: 2 }, 1, 2, Int.max_value())
    == ["twin: guest 1, guest 2", "staff: guide 1, driver 1, driver 2"]
}
