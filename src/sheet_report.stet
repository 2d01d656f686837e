// Writes a price sheet.
import unicode
import ./money { shown }
import ./sheet { Sheet }

pub fn write(tour_name: Str, sheet: Sheet) -> Text {
  var rows = List<List<Text>>()
  rows.push(["Guests", "Price", "Lowest margin"])
  for band in sheet.bands {
    margin = sheet.lowest_margin(band)
    rows.push([
      if band.first == band.last { "{band.first}" } else { "{band.first}-{band.last}" },
      shown(band.price),
      shown(margin.amount),
      "{margin.party.guests.with_noun("guest")}, {margin.party.separate} separate",
    ])
  }

  band_table = unicode.format_table(rows, [unicode.Align.right; 3])
  var report = "{tour_name}\n\n{band_table}\nSingle supplement: {shown(sheet.basis.supplement)}\n"
  if sheet.basis.free_from is some(size) {
    report.add("The leader travels free in a party of {size} or more.\n")
  }

  report
}
