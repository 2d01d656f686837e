import ./old_pricing { OldPricing }
import ./samples { druk_path }
import ./tour { Day }

fn margin(guests: Count, separate: Size, amount: Money) -> Margin {
  Margin { party: Party { guests, separate }, amount }
}

test "a band's price reaches past its end" {
  // Six guests alone could pay less, but a seventh needs a second vehicle.
  expect Sheet.new(druk_path(), 6, 6, :at_most(1), free_from: none).bands
    == [Band { first: 6, last: 6, price: 1199 }]
  expect Sheet.new(druk_path(), 6, 7, :starting_at([7]), free_from: none).bands
      .map(band => band.price)
    == [1274, 1274]
}

test "the lowest margin is among the band's own parties" {
  sheet = Sheet.new(druk_path(), 6, 11, :starting_at([7]), free_from: none)
  expect sheet.bands.map(band => sheet.lowest_margin(band))
    == [margin(6, 1, 996), margin(7, 0, 662)]
}

test "a tie between margins goes to the smaller party, and then to fewer separate rooms" {
  // At a supplement of 120, two separate rooms bring in just what they cost.
  OldPricing.add_markup.answer_next(120)
  sheet = Sheet.new(druk_path(), 3, 3, :at_most(1), free_from: none)
  expect sheet.lowest_margin(sheet.bands[0]).party == Party { guests: 3, separate: 0 }

  var tour = druk_path()
  tour.days = [Day { title: "Walk", has_drive: false, pack_animals: none, lodging: none }]
  tour.guides.per_day = 0
  free = Sheet.new(tour, 2, 5, :at_most(1), free_from: none)
  expect free.lowest_margin(free.bands[0]) == margin(2, 0, 0)
}
