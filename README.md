# Tour prices by group size

This program is for a tour company that quotes one price per traveler, although a seventh guest may need a second vehicle. It works out what a party really costs, from the rooms, vehicles, guides, pack animals and nightly fees that it needs on each day. The company's older Python module, legacy/tour_pricing.py, supplies the old quotes and the markup.

You describe a tour in a JSON file, and give that file to one of three commands:

- `compare` finds the party sizes that were quoted at a loss, and names the resource behind each jump in the cost per traveler. This is the main job.
- `itemize` lists one party's costs, day by day.
- `sheet` prints a price sheet for agents.

## Running it

You need Stet, Python 3.11 or later and a C compiler. From the top of the project, build the program and compare parties of 5 to 8 guests on the example tour:

    stet build -o tmp/tour-prices
    tmp/tour-prices compare examples/druk-path.json --from 5 --to 8

That prints:

    Druk Path trek

    Guests  Group cost  Per guest  Old quote  New quote  Old margin
         5    5,868.00   1,173.60   1,177.00   1,268.00       17.00
         6    6,538.00   1,089.67   1,177.00   1,177.00      524.00
         7    8,256.00   1,179.43   1,177.00   1,274.00      -17.00  LOSS
         8    8,926.00   1,115.75   1,177.00   1,206.00      490.00

    Sizes quoted at a loss: 7

    Jump from 6 to 7 guests: vehicles
      new quote           1,177.00  ->  1,274.00
      vehicles per guest    137.50  ->    210.71  SUV 0 -> 1, driver 1 -> 2
      rooms per guest       205.67  ->    230.57  single room 0 -> 1, staff room 1 -> 2

Here the old quote lost 17.00 on a party of seven, and the jump is mostly the second vehicle and its driver. Quotes are per traveler. The old margin is what the whole group paid at the old quote, less its real cost. The old quotes had no single supplement, so none is counted.

Without `--from` and `--to`, sizes 1 to 16 are compared. Adding `--separate 2` says that guests 1 and 2 asked for separate rooms.

Keep the folder tour-prices.foreign beside the program. It holds a copy of legacy/tour_pricing.py, so **an edit to that module needs a new build.**

## One party's costs

This lists what seven guests cost on each day, if two of them asked for separate rooms:

    tmp/tour-prices itemize examples/druk-path.json --guests 7 --separate 2 --places

`--places` adds who sits and sleeps where. Nothing is listed with a quantity of 0, but an item with a rate of 0 is, and so are all five subtotals.

## The price sheet

This groups the party sizes into bands, and gives each band one price per guest:

    tmp/tour-prices sheet examples/druk-path.json

That prints:

    Druk Path trek

    Guests     Price  Lowest margin
         1  2,546.00         189.00  1 guest, 0 separate
       2-4  1,700.00         263.00  2 guests, 1 separate
      5-10  1,274.00         502.00  5 guests, 0 separate
     11-16  1,205.00       1,149.00  11 guests, 0 separate

    Single supplement: 130.00

Every guest but a free leader pays the price of the band that holds the party's size, and each who asked for a separate room also pays the supplement. A margin is what a party pays, less its group cost. Each row names the party with the band's lowest. **The margins are for the company: cut that column from a sheet before an agent sees it.**

A band's price is the lowest whole amount at which every party from its first size up to `--to` pays its marked-up cost, with any number of separate rooms. So prices never rise down the sheet, and a higher `--to` can raise them. The supplement is the old markup's price for two travelers, on two singles less one twin over all the nights, or on 0 if that's negative.

| Option | What it does |
|-|-|
| `--from N`, `--to N` | Set the smallest and largest sizes, which are 1 to 16 by default, and at most 100. |
| `--bands N` | Allows at most N bands, or 4 by default, and chooses those that take the least money from one party of each size with no separate rooms. A tie goes to fewer bands, and then to those that end soonest. |
| `--breaks 4,7,10` | Instead of that, starts one band at `--from` and one at each listed size. Each has to be above the one before, above `--from` and at most `--to`. |
| `--free-from N` | In a party of N guests or more, one guest, the leader, doesn't pay the band's price. N is at least 2 and at most `--to`, and needn't be a band's first size. |

### A free place for the leader

This lets the leader of ten or more guests travel free:

    tmp/tour-prices sheet examples/druk-path.json --free-from 10

That prints:

    Druk Path trek

    Guests     Price  Lowest margin
         1  2,546.00         189.00  1 guest, 0 separate
       2-3  1,700.00         263.00  2 guests, 1 separate
      4-10  1,358.00         452.00  4 guests, 1 separate
     11-16  1,308.00         974.00  11 guests, 0 separate

    Single supplement: 130.00
    The leader travels free in a party of 10 or more.

A party of ten is then nine paying guests and their leader. It's still in the band that holds 10, and costs what ten do. There's only one free place, however large the party, and a leader who asks for a separate room pays the supplement.

Those who pay have to cover the whole party's marked-up cost, so the offer can raise prices. Since prices never rise down the sheet, that includes those of parties too small for a free place. Bands are chosen by the money that's really paid, so they can move too.

## The tour file

Start from examples/druk-path.json, whose rates are made up. Amounts are in one currency, with up to two decimal places. No rate or fee is built in.

| Field | What it holds |
|-|-|
| `name` | The tour's name. |
| `old_pricing` | What the older module was given: `standard_size`, that whole group's `standard_cost`, and `markup_percent`. |
| `guides` | One guide is hired for every `guests_each` guests or fewer, at `per_day`. |
| `vehicles` | The kinds for hire, each with a `name` other than "driver", its `seats` including the driver's, `per_drive` for each day with a drive, and `driver_per_day` for every day. Give them only if there's a drive. |
| `pack_animals` | An animal costs `per_day`, including its handler, and `carries_kg`. The load is `camp_kg` plus `kg_per_person`. Give it only if there's a trek. |
| `nightly_fees` | Fees for every night, or `[]`. Each has a `name`, an `amount`, and is `per` `"guest"`, `"person"` (staff too) or `"group"`. |
| `lodgings` | Hotels and camps, each with a `name`, the prices of a `twin`, a `single` and a `staff_room`, the `staff_beds` in that room, and any `fees` of its own. Where there are no singles, give the twin's price for both. |
| `days` | Each has a `title`, may set `drive` or `trek` to true, and names a lodging as its `night`. Only the last may have no night. |

A tour is refused if it lists a vehicle but has no drive, or has `pack_animals` but no trek. An empty list of vehicles is fine, and so is a lodging or a kind of vehicle that goes unused. **One forgotten `drive` or `trek` among several can't be noticed,** and that day is costed without it, so check the days in `itemize`.

A tour is also refused if it gives one name to two vehicles, two lodgings or two fees of the same night. In that check, and the one for "driver", capitals don't count, and nor does white space anywhere in a name, or the invisible characters U+200B, U+200C, U+200D, U+2060 and U+FEFF. So "camp site" repeats "Campsite". **Other look-alikes count as different names,** such as one with a hyphen, a soft hyphen, a Cyrillic "а" or a Turkish "ı" in it, so a fee that's repeated that way is charged twice. Names are printed as typed, and a `night` has to match its lodging exactly.

## How vehicles and drivers are costed

One mix of vehicles serves the whole tour. It's the one that makes the whole bill lowest, counting hire, drivers' wages, staff rooms and the fees per person that drivers pay. A tie goes to fewer vehicles, and then to the kinds listed first.

Drivers stay for the whole tour, including a trek. They're paid, lodged and charged fees per person throughout, but the animals carry only for guests and guides. **A company that sends its drivers home will pay less than is shown.**

## Limits and running time

A party can have at most 1,000 guests in `compare` and `itemize`, and at most 100 in `sheet`.

On the example tour, `compare --to 1000` takes under a second. If a small vehicle costs less per seat than a large one, choosing the vehicles takes time that grows with the square of the party's size. With seven such kinds, that command takes about 25 seconds.

A sheet costs every party in full, so its time grows with the cube of `--to`. The example takes about 0.6 seconds up to 100 guests, and a tour with seven kinds of vehicle may take 3.

## Exit codes

| Code | What it means |
|-|-|
| 0 | The report was printed, whether or not it found losses. |
| 1 | The tour can't be costed. |
| 2 | An option is wrong, the file can't be read, or tour-prices.foreign is missing. An option that's given twice is wrong, even with the same value. |
| 3 | Some of the output was lost. |
| 101 | The program crashed, as it does if its Python process is killed. |
| 141 | The pipe was closed, as after `\| head`. |

## What's proved

Stet's prover checks the rules in this section for every input. The rules about costs and prices start from a tour that has been read, and stop at the numbers that are handed to the reports. They hold whenever a party is costed, and don't show that it always can be.

Quotes, marked-up costs and the supplement come from the older Python module. It's proved that the right numbers are sent to Python and that its answers are used, but nothing is proved about what Python does with them.

**What's accepted**

- No command costs a party of more than 1,000 guests, or starts on a sheet that goes above 100.
- A file that lists vehicles is only accepted as a tour with those vehicles and a drive. One that has `pack_animals` is only accepted as a tour that has them on some day.

**The plan**

- Every traveler, guide and driver has exactly one bed each night, and one seat on each drive. No room or vehicle is overfull, and each vehicle has a driver.
- A guest who asked for a separate room sleeps alone. The others are all paired, apart from one if their number is odd. The staff take the fewest rooms that hold them.
- There are enough guides for the guests, and on each trek day enough animals for the load. One fewer of either wouldn't do, and other days have no animals.
- No other mix of the tour's vehicles with enough seats would give the party a lower group cost, and none that costs the same has fewer vehicles. No vehicle could be left behind.
- Listing more kinds of vehicle never raises a party's cost.
- A tour with no drive has no vehicles and no drivers.

**The bill**

- Each room, vehicle, driver, guide, animal and fee in the plan is charged once, under its own day, resource, name and rate. Nothing else is charged for.
- No item has a quantity of 0.
- Each of the five subtotals is what the plan spends on that resource.
- The items add up exactly to the group's cost, and so do the subtotals.

**Quotes and jumps**

- The old quote is the module's price for the tour's `old_pricing` and the party's size. The new quote is its price for the party's real cost and size, at the tour's markup.
- A size counts as a loss exactly when its old quotes bring in less than it costs.
- Every rise in the cost per traveler has at least one resource behind it. Those found are exactly the ones whose own cost per traveler rose, each once, from the largest rise to the smallest.
- The changes listed beside a resource, such as `driver 1 -> 2`, are exactly the things whose number differs between the two parties on some day. Things are told apart by name, and refusing a tour file that repeats a name is only tested.

**The price sheet**

These hold whenever a sheet is made, with or without `--free-from`.

- With `--free-from N`, a party of N or more pays for exactly one place fewer than it has guests. Every other party pays for every place. Prices, margins and the choice of bands all count places that way.
- No party on the sheet pays less than its marked-up cost, however many of its guests ask for separate rooms. That's the group cost that `itemize` works out, with the module's markup on it.
- Each band's price is the lowest whole amount that covers the marked-up cost of every party from its first size up to the sheet's largest.
- Every size is in exactly one band, and a larger party never has a higher price per guest.
- The program chooses no more bands than `--bands` allows. No other choice within that limit takes less money from one party of each size with no separate rooms, or the same money with fewer bands.
- With `--breaks`, one band starts at the smallest size and one at each break, and there are no others.
- The supplement is the module's price for two travelers who share the extra cost of two singles over one twin, for all the nights. A negative total is given to the module as 0.
- A band's lowest margin is the lowest among its own parties, with ties to the smaller party and then to fewer separate rooms.

## What's checked on every call

No new quote, and no party on a sheet, brings in less than the group's cost. If the module's markup ever comes out below that cost, the command stops with an error.

## What's only tested

- All that happens in Python is only tested. That's the older module, including its markup, and src/old_pricing.py.
- So is reading the options and the tour file, beyond the two rules under "What's accepted". That includes refusing repeated or reserved names, and not refusing a valid tour or size.
- So is printing the reports, and that each size asked for is costed and compared with the next.
- So are three ties: the order of equal rises, which mix is hired when both cost and number of vehicles tie, and which bands are chosen when both money and number of bands tie.

Besides checking examples, the tests compare the program with a slow, plain model. They generate tours of 1 to 9 days and up to 4 kinds of vehicle, with or without a last night, run all three commands on them, and compare every word that's printed. The model costs the whole tour with every mix of vehicles, and one test draws prices that make many of them tie. For a sheet, it tries every way to split up to 9 sizes into bands, with and without a free leader.

## Working on it

Start at src/main.stet, which shows what each command does. NOTES.md has the rules that must always hold. To check a change, run:

    stet prove --thorough
    stet test --thorough --scripts

A rule is tested beside the module that keeps it, so src/fleet.tests has the choice of vehicles, src/names.tests has the refused names, and src/options.tests has the wrong options. What a command prints is tested beside its report, as in src/sheet_report.tests. The scripts in test/ try the older module, and the built program at its limits.

The tests share three helpers. src/running.tests runs main on a tour file, src/tour_json.tests writes such a file, and src/samples.tests has ready-made tours.

The slow model is in src/model/, and starts at sketch.tests. The argument that the cheapest vehicles are hired starts at the top of src/fleet.stet. The model and the spec functions check the code, so keep them apart from it, however alike they look.
