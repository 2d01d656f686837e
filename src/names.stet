// When two names in a tour file count as the same, and the name that no vehicle may have.
import unicode
import ./tour { Name }

// A bill lists the drivers' wages under this name, among the vehicles. A jump counts things by
// name, so it's reserved: a vehicle that had it would be counted with the drivers.
pub const reserved_for_drivers = "driver"

pub fn is_reserved(name: Str) -> Bool { comparable(name) == comparable(reserved_for_drivers) }

// Returns the first name that counts as the same as an earlier one, as it was typed.
pub fn first_repeat(names: [Name]) -> Name? {
  var seen = Set<Text>()
  for name in names {
    if not seen.add(comparable(name)) { return name }
  }

  none
}

// Returns the same text for names that differ only in capitals or spacing. The gaps go first, since
// one could part a letter from its accent.
fn comparable(name: Str) -> Text {
  var joined = ""
  for char in name.chars {
    is_invisible = char is '\u{200b}'..='\u{200d}' | '\u{2060}' | '\u{feff}'
    if not char.is_space() and not is_invisible { joined.push_char(char) }
  }

  unicode.name_key(joined)
}
