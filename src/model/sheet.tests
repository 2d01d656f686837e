// The model of what `sheet` prints.
import ./costing { costs, marked_up }
import ./sketch { Sketch }
import ./splits { cheapest_split, payers }
import ./words { counted, money }

// These stand for `--bands` and `--breaks`.
pub type Banding = limit(Int) | breaks(List<Int>)

// A party on a price sheet.
data Booking { guests: Int, separate: Int, cost: Int }

pub fn price_sheet(
  sketch: Sketch,
  smallest: Int,
  largest: Int,
  banding: Banding,
  free_from: Int?,
) -> List<Text> {
  var bookings = List<Booking>(), prices = Map<Int, Int>()
  for guests in smallest..=largest {
    for separate in 0..=guests {
      bookings.push(Booking { guests, separate, cost: costs(sketch, guests, separate).sum() })
    }
  }

  for first in smallest..=largest {
    prices[first] = band_price(sketch, bookings, first, free_from)
  }

  firsts: List<Int> = match banding {
    :limit(most) => cheapest_split(smallest, largest, most, prices, free_from)
    :breaks(sizes) => [smallest] + sizes
  }

  var report: List<Text> = ["sketch", "Guests Price Lowest margin"]
  for index, first in firsts {
    last = (firsts.get(index + 1) else (largest + 1)) - 1
    margins = bookings.filter(booking => first <= booking.guests <= last).map(booking => {
      places = payers(booking.guests, free_from)
      paid = places * prices[first] + booking.separate * supplement(sketch)
      (paid - booking.cost, booking.guests, booking.separate)
    })

    (margin, guests, separate) = margins.sorted()[0]
    sizes = if first == last { "{first}" } else { "{first}-{last}" }
    party = "{counted(guests, "guest")}, {separate} separate"
    report.push("{sizes} {money(prices[first])} {money(margin)} {party}")
  }

  report.push("Single supplement: {money(supplement(sketch))}")
  if free_from is some(size) {
    report.push("The leader travels free in a party of {size} or more.")
  }

  report
}

fn supplement(sketch: Sketch) -> Int {
  extra = sketch.days[..sketch.nights()].sum(day => 2 * day.lodging.single - day.lodging.twin)
  marked_up(sketch, max(extra, 0), 2)
}

// Counts up a whole amount at a time, until every party from `first` up pays enough.
fn band_price(sketch: Sketch, bookings: [Booking], first: Int, free_from: Int?) -> Int {
  var price = 0
  for booking in bookings.filter(listed => listed.guests >= first) {
    needed = marked_up(sketch, booking.cost, 1) - booking.separate * supplement(sketch)
    places = payers(booking.guests, free_from)
    while price * places < needed { price += 100 }
  }

  price
}
