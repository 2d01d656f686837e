# Notes

## Rules that must always hold
1. Every traveler, guide and driver has a bed each night and a seat on each drive.
2. Guests who asked for separate rooms are never paired.
3. The itemized costs add up exactly to the group's cost. Each item is under its own day and resource, and nothing that the group uses is left off.
4. No guide, pack animal, room or vehicle is billed that the group could do without, and there are always enough.
5. No other mix of the tour's vehicles that seats everyone would give the party a lower group cost, so listing one more kind of vehicle never raises any party's cost.
6. A size is called a loss exactly when its old quotes bring in less than it costs, and a new quote is never a loss.
7. Every jump names the resource behind it, and the largest rise comes first.
8. No party on a price sheet pays less than its marked-up cost, or than the group cost that `itemize` shows, however many of its guests ask for separate rooms, and even if its leader travels free.
9. Every size on a price sheet is in exactly one band, and a larger party never has a higher price.
10. Where the program chooses the bands, no other choice within the limit takes less money.
11. With `--free-from N`, a party of N or more pays for exactly one place fewer than it has guests. Every other party pays for every place.
12. Listed vehicles, listed animals and options are never dropped altogether without a word.
13. Two vehicles, two lodgings or two fees of one night never have names that differ only in capitals or spacing.

## Other rules
- legacy/tour_pricing.py, as it stands, is the company's real pricing module.
- Guests who will share are paired, even where two singles cost less than a twin.
- A guest who is left over after pairing gets a single room, and never shares with staff. That guest pays no supplement.
- Guides and drivers share staff rooms, and a room that's partly filled is paid for in full. A driver who takes a spare bed there adds nothing for it.
- Of mixes that tie on both cost and number of vehicles, the one with the most of the kind listed first is hired, then of the second, and so on.
- Two lodgings may each have a fee of one name, however it's spelled. A jump lists each spelling.
- A tour with no night may list `nightly_fees`, and is charged none.
- A tour file is refused if it has an unknown field.
- A jump is a rise in the cost per traveler, so a second vehicle or guide isn't one if that cost still falls. The first size in a comparison is never a jump.
- Resources with equal rises are listed in the order rooms, vehicles, guides, pack animals, fees.
- Beside a jump, things are counted by name for each day, so drivers count together whatever their wages. A change that's the same on several days is listed once.
- Costs per guest are rounded only to be shown. Losses and jumps are decided on exact amounts.
- A party's marked-up cost is the old markup's price for its group cost and one traveler.
- Of sheets that tie on both money and number of bands, the one whose first band ends soonest is chosen, then its second, and so on.
- Bands given by `--breaks` are kept even where neighbors have the same price.
- `--breaks` takes only digits and commas, so a sign, a space or an empty entry is a wrong option.
- `--free-from` may be below `--from`. Then every party on the sheet has a free place, and the last line still gives the number as it was asked for.
- A repeated `--help` or `-h` just prints the help.
