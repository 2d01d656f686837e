// The free place that a price sheet may offer to a large party's leader.
import ./tour { Count }

// The smallest party whose leader travels free. A sheet with none offers no free place.
pub type FreeFrom = Int where it >= 2

pub spec fn places_paid(guests: Int, free_from: FreeFrom?) -> Int {
  if free_from is some(size) and guests >= size { guests - 1 } else { guests }
}

// How many of a party's guests pay the band's price. There's always one who does.
pub fn paying_guests(guests: Count, free_from: FreeFrom?) -> Count {
  claim result == places_paid(guests, free_from)

  size = free_from else return guests
  if guests < size { guests } else { guests - 1 }
}

expect paying_guests(9, 10) == 9
expect paying_guests(10, 10) == 9
expect paying_guests(30, 10) == 29
expect paying_guests(2, 2) == 1
expect paying_guests(10, none) == 10
