// Writes the quotes for a run of party sizes.
import unicode
import ./bill { Resource }
import ./jumps
import ./money { shown, shown_share }
import ./quotes { Quote }

pub fn write(tour_name: Str, separate: Size, quotes: [Quote]) -> Text {
  rooms = if separate == 0 {
    ""
  } else {
    ", with separate rooms for up to {separate.with_noun("guest")}"
  }

  "{tour_name}{rooms}\n\n{quote_table(quotes)}\n{losses(quotes)}\n{all_jumps(quotes)}"
}

fn quote_table(quotes: [Quote]) -> Text {
  var rows = List<List<Text>>()
  rows.push(["Guests", "Group cost", "Per guest", "Old quote", "New quote", "Old margin"])
  for quote in quotes {
    var row: List<Text> = [
      "{quote.guests}",
      shown(quote.bill.total),
      shown_share(quote.bill.total, quote.guests),
      shown(quote.old_price),
      shown(quote.new_price),
      shown(quote.old_margin),
    ]
    if quote.was_a_loss() { row.push("LOSS") }
    rows.push(row)
  }

  unicode.format_table(rows, [unicode.Align.right; 6])
}

fn losses(quotes: [Quote]) -> Text {
  sizes = quotes.filter(quote => quote.was_a_loss()).map(quote => "{quote.guests}")
  "Sizes quoted at a loss: {if sizes.is_empty() { "none" } else { sizes.join(", ") }}\n"
}

fn all_jumps(quotes: [Quote]) -> Text {
  var sections = List<Text>()
  for index in 1..quotes.size {
    before = quotes[index - 1]
    after = quotes[index]
    causes = jumps.causes(before, after)
    if not causes.is_empty() { sections.push(jump(before, after, causes)) }
  }

  if sections.is_empty() {
    return "The cost per guest never rises between these sizes.\n"
  }

  sections.join("\n")
}

fn jump(before: Quote, after: Quote, causes: [Resource]) -> Text {
  var rows = List<List<Text>>()
  rows.push(["", "new quote", shown(before.new_price), "->", shown(after.new_price)])
  for resource in causes {
    changes = jumps.changes(resource, before.bill, after.bill)
    rows.push([
      "",
      "{resource.label} per guest",
      shown_share(before.bill.cost_of(resource), before.guests),
      "->",
      shown_share(after.bill.cost_of(resource), after.guests),
      changes.map(change => "{change.what} {change.before} -> {change.after}").join(", "),
    ])
  }

  details = unicode.format_table(rows, [:left, :left, :right, :left, :right])
  "Jump from {before.guests} to {after.guests} guests: {causes[0].label}\n{details}"
}
