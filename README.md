# Tour prices by group size

Costs a tour by the rooms, vehicles, guides, pack animals and nightly fees that each party really needs. It finds the sizes that the company's per-head pricing quoted at a loss, and names the resource behind each jump in the cost per traveler. The old quotes and the markup come from the older Python module, legacy/tour_pricing.py.

## Running it

Building needs Python 3.11 or later and a C compiler. Keep the folder tour-prices.foreign beside the program.

    stet build -o tmp/tour-prices
    tmp/tour-prices compare examples/druk-path.json --from 5 --to 8

That prints:

    Druk Path trek

    Guests  Group cost  Per guest  Old quote  New quote  Old margin
         5    5,868.00   1,173.60   1,177.00   1,268.00       17.00
         6    6,538.00   1,089.67   1,177.00   1,177.00      524.00
         7    8,256.00   1,179.43   1,177.00   1,274.00      -17.00  LOSS
         8    8,926.00   1,115.75   1,177.00   1,206.00      490.00

    Sizes quoted at a loss: 7

    Jump from 6 to 7 guests: vehicles
      new quote           1,177.00  ->  1,274.00
      vehicles per guest    137.50  ->    210.71  SUV 0 -> 1, driver 1 -> 2
      rooms per guest       205.67  ->    230.57  single room 0 -> 1, staff room 1 -> 2

Quotes are per traveler. The old margin is what the whole group paid at the old quote, less its real cost. Without `--from` and `--to`, sizes 1 to 16 are compared.

To see one party's costs day by day:

    tmp/tour-prices itemize examples/druk-path.json --guests 7 --separate 2 --places

`--places` adds who sits and sleeps where. In either command, `--separate 2` says that guests 1 and 2 asked for separate rooms.

One mix of vehicles serves the whole tour. It's the one that makes the whole bill lowest, counting hire, drivers' wages, staff rooms and the fees per person that drivers pay. A tie goes to fewer vehicles, and then to the kinds listed first. If a small vehicle costs less per seat than a large one, the choice takes time and memory that grow with the square of the party's size: about 300 MB for 10,000 guests.

Drivers stay for the whole tour, including a trek. They're paid, lodged and charged fees per person throughout, and the animals carry nothing for them. A company that sends its drivers home will pay less than is shown.

The exit code is 0 even if losses are found, 1 if the tour can't be costed, 2 for a wrong option, an unreadable file or a missing tour-prices.foreign, and 3 if output was lost. A closed pipe, as after `| head`, gives 141.

## The tour file

Start from examples/druk-path.json, whose rates are made up. Amounts are in one currency, with up to two decimal places. No rate or fee is built in.

| Field | What it holds |
|-|-|
| `name` | The tour's name. |
| `old_pricing` | What the older module was given: `standard_size`, that whole group's `standard_cost`, and `markup_percent`. |
| `guides` | One guide is hired for every `guests_each` guests or fewer, at `per_day`. |
| `vehicles` | The kinds for hire, each with a `name` other than "driver", its `seats` including the driver's, `per_drive` for each day with a drive, and `driver_per_day` for every day. Only needed with a drive. |
| `pack_animals` | An animal costs `per_day`, including its handler, and `carries_kg`. The load is `camp_kg` plus `kg_per_person`. Only needed with a trek. |
| `nightly_fees` | Fees for every night, or `[]`. Each has a `name`, an `amount`, and is `per` `"guest"`, `"person"` (staff too) or `"group"`. |
| `lodgings` | Hotels and camps, each with a `name`, the prices of a `twin`, a `single` and a `staff_room`, the `staff_beds` in that room, and any `fees` of its own. Where there are no singles, give the twin's price for both. |
| `days` | Each has a `title`, may set `drive` or `trek` to true, and names a lodging as its `night`. Only the last may have no night. |

## What's proved

The proofs start from a tour that has been read and a party, and stop at the numbers that are handed to the reports. They hold whenever a party is costed, and don't show that it always can be.

**The plan**

- Every traveler, guide and driver has exactly one bed each night, and one seat on each drive. No room or vehicle is overfull, and each vehicle has a driver.
- A guest who asked for a separate room sleeps alone. The others are all paired, apart from one if their number is odd. The staff take the fewest rooms that hold them.
- There are enough guides for the guests, and on each trek day enough animals for the load. One fewer of either wouldn't do, and other days have no animals.
- No other mix of the tour's vehicles with enough seats would give the party a lower group cost, and none that costs the same has fewer vehicles. No vehicle could be left behind.
- Listing more kinds of vehicle never raises a party's cost.
- A tour with no drive has no vehicles and no drivers.

**The bill**

- Each room, vehicle, driver, guide, animal and fee in the plan is charged once, under its own day, resource, name and rate. Nothing else is charged for.
- Each of the five subtotals is what the plan spends on that resource.
- The items add up exactly to the group's cost, and so do the subtotals.

**Quotes and jumps**

- The old quote is Python's answer for this tour's `old_pricing` and this size. The new quote is its answer for this party's cost and size, and this tour's markup. What Python does with them is only tested.
- A size counts as a loss exactly when its old quotes bring in less than it costs.
- Every rise in the cost per traveler has at least one resource behind it. Those found are exactly the ones whose own cost per traveler rose, each once, from the largest rise to the smallest.
- The changes found for a resource, such as `driver 1 -> 2`, are exactly the names whose number differs between the two bills on some day, with both numbers. That two things under one resource never share a name is only tested.

**Checked on every call:** a new quote covers the group's cost. If Python's markup doesn't, the command stops with an error.

**Only tested:** the Python module and src/old_pricing.py, reading the tour file and the options, that each size asked for is costed and compared with the next, that a valid tour isn't refused, the order of equal rises, which mix is hired when both cost and number of vehicles tie, and printing.

src/model.tests compares the costing with a plain model, on generated tours of 1 to 9 days and up to 4 kinds of vehicle, with or without a last night. The model costs the whole tour with every mix, and one test draws prices that make many of them tie. src/report_model.tests runs both commands on such tours, and compares every word that they print with the model's.
