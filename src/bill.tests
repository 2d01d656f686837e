import ./money { Overflow }
import ./people { Party }
import ./samples { druk_path }
import ./tour { Guides, Tour }

fn lines_of(bill: Bill, day: Int) -> List<Text> {
  items = bill.items.filter(item => item.charge.day == day)
  items.map(item => "{item.quantity} {item.charge.what} {item.amount}")
}

test "the standard group's cost, worked out by hand" {
  bill = Bill.new(Plan.new(druk_path(), Party { guests: 6 }))
  expect bill.cost_of(:rooms) == 1234        // 2 x 290 in Paro, 3 x 100 at camp and 354 in Thimphu
  expect bill.cost_of(:vehicles) == 825      // 5 drives at 130, and 7 days at 25
  expect bill.cost_of(:guides) == 315        // 7 days at 45
  expect bill.cost_of(:pack_animals) == 528  // 6 animals for 4 days at 22
  expect bill.cost_of(:fees) == 3636         // 6 guests for 6 nights at 100, and 3 campsites at 12
  expect bill.total == 6538
}

test "on a day with no drive, the drivers are paid and lodged, but no vehicle is charged" {
  expect lines_of(Bill.new(Plan.new(druk_path(), Party { guests: 7 })), 2) == [
    "2 driver 50.00",
    "1 guide 45.00",
    "7 pack animal 154.00",
    "3 twin room 90.00",
    "1 single room 25.00",
    "2 staff room 20.00",
    "7 development fee 700.00",
    "1 campsite fee 12.00",
  ]
}

test "single rooms are one item, whether or not their guests asked for them" {
  bill = Bill.new(Plan.new(druk_path(), Party { guests: 4, separate: 1 }))
  expect lines_of(bill, 0).has("2 single room 150.00")
}

test "a month-long tour costs as much as its parts" {
  party = Party { guests: each(1..=16), separate: 1 }
  short = Tour { ..druk_path(), days: druk_path().days[..6] }
  long = Tour { ..short, days: List.filled_by(30, day => short.days[day % 6]) }
  expect Bill.new(Plan.new(long, party)).total == Bill.new(Plan.new(short, party)).total * 5
}

test "a total that doesn't fit is a failure" {
  tour = Tour { ..druk_path(), guides: Guides { guests_each: 8, per_day: 90_000_000_000_000_000 } }
  expect Bill.new(Plan.new(tour, Party { guests: 1 })) fails Overflow {}
}
