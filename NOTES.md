# Notes

## Open questions
- Rule 16 is kept wherever names are checked for repeats. Two lodgings may each have a fee of one name, so "Park fee" at one and "park fee" at another are accepted. Each is charged only on its own nights, but beside a jump they're listed under both spellings, as they were before. Should such a file be refused?

## Rules that must always hold
1. Every traveler, guide and driver has a bed each night.
2. Every traveler, guide and driver has a seat on each drive.
3. Guests who asked for separate rooms are never paired.
4. The itemized costs add up exactly to the group's cost, and nothing that the group uses is left off.
5. A size is called a loss exactly when its old quotes bring in less than it costs, and a new quote is never a loss.
6. Every jump names the resource behind it, and the largest rise comes first.
7. No guide, pack animal, room or vehicle is billed that the group could do without, and there are always enough.
8. Each item is under its own day and resource.
9. No other mix of the tour's vehicles that seats everyone would give the party a lower group cost.
10. Listing one more kind of vehicle never raises any party's cost.
11. No party on a price sheet pays less than its marked-up cost, or than the group cost that `itemize` shows, however many of its guests ask for separate rooms, and even if its leader travels free.
12. Every size on a price sheet is in exactly one band, and a larger party never has a higher price.
13. Where the program chooses the bands, no other choice within the limit takes less money.
14. With `--free-from N`, a party of N or more pays for exactly one place fewer than it has guests, and a smaller party pays for every place. Without it, every party pays for every place.
15. Listed vehicles, listed animals and options are never dropped altogether without a word.
16. Two names that differ only in capitals or spacing are never taken for two things.

## Other rules
- legacy/tour_pricing.py, as it stands, is the company's real pricing module.
- Guests who will share are paired, even where two singles cost less than a twin.
- A guest who is left over after pairing gets a single room, and never shares with staff.
- Guides and drivers share staff rooms, and a room that's partly filled is paid for in full.
- One mix of vehicles serves the whole tour. It's the one that makes the whole bill lowest, counting hire, drivers' wages, each night's staff rooms and every fee per person. A driver who takes a spare bed in a staff room adds nothing for it.
- A tie between mixes goes to fewer vehicles, and then to the mix with the most of the kind listed first, then of the second, and so on.
- A tour with no drive has no vehicles and no drivers.
- Drivers stay for the whole tour, including a trek. They're paid, lodged and charged fees per person throughout. The animals carry for guests and guides, and nothing for drivers.
- Breaking even isn't a loss.
- A jump is a rise in the cost per traveler, so a second vehicle or guide isn't one if that cost still falls. The first size in a comparison is never a jump.
- A jump's resources are listed by their rise per traveler, largest first. Equal rises go in the order rooms, vehicles, guides, pack animals, fees.
- Beside a jump, things are counted by name for each day, so drivers count together whatever their wages. A change that's the same on several days is listed once.
- Costs per guest are rounded only to be shown. Losses and jumps are decided on exact amounts.
- A tour file is refused if it has an unknown field.
- On a price sheet, every guest but a free leader pays the price of the band that holds the party's size. Those who asked for a separate room also pay the supplement, even a free leader, and a guest who's just left over doesn't.
- A free leader counts as a guest in the party's size, its band and its group cost.
- `--free-from` is at least 2 and at most `--to`. It may be below `--from`, and then every party on the sheet has a free place, and the last line still gives the number as it was asked for.
- The supplement is the old markup's price for two travelers, on two singles less one twin over all the nights. A night when singles are cheaper counts against the others, and a negative total counts as 0.
- A party's marked-up cost is the old markup's price for its group cost and one traveler. A band's price is the lowest whole amount that covers that for every party from the band's first size up to `--to`, with any number of separate rooms. The guests who pay have to cover a free leader's place, so `--free-from` can raise prices, even in bands below it.
- Chosen bands take the least money from one party of each size with no separate rooms, counting only the places that are paid for. A tie goes to fewer bands, then to the sheet whose first band ends soonest, then its second, and so on. Bands given by `--breaks` are kept even where neighbors have the same price.
- A band's lowest margin is among its own parties. A tie goes to the smaller party, then to fewer separate rooms.
- A repeated `--help` or `-h` just prints the help.
- `--breaks` takes only digits and commas, so a sign, a space or an empty entry is a wrong option.
