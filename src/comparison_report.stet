// Writes the quotes for a run of party sizes.
import unicode
import ./money { shown, shown_share }
import ./quotes { Quote }

pub fn write(tour_name: Str, separate: Size, quotes: [Quote]) -> Text {
  rooms = if separate == 0 {
    ""
  } else {
    ", with separate rooms for up to {separate.with_noun("guest")}"
  }

  "{tour_name}{rooms}\n\n{quote_table(quotes)}\n{losses(quotes)}"
}

fn quote_table(quotes: [Quote]) -> Text {
  var rows = List<List<Text>>()
  rows.push(["Guests", "Group cost", "Per guest", "Old quote", "New quote", "Old margin"])
  for quote in quotes {
    var row: List<Text> = [
      "{quote.guests}",
      shown(quote.bill.total),
      shown_share(quote.bill.total, quote.guests),
      shown(quote.old_price),
      shown(quote.new_price),
      shown(quote.old_margin),
    ]
    if quote.was_a_loss() { row.push("LOSS") }
    rows.push(row)
  }

  unicode.format_table(rows, [unicode.Align.right; 6])
}

fn losses(quotes: [Quote]) -> Text {
  sizes = quotes.filter(quote => quote.was_a_loss()).map(quote => "{quote.guests}")
  "Sizes quoted at a loss: {if sizes.is_empty() { "none" } else { sizes.join(", ") }}\n"
}
