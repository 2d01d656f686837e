# Reviews

## 2027-01-08, at dc074d3

**No bug found.**

### What was tried

All of it went through the built program.

- 1,500 random tours, against a separate model that tries every mix of vehicles and every split into bands. They had up to 22 guests, 12 days and 3 kinds of vehicle, and many ties. All three commands agreed with it in their amounts, losses, jumps, vehicles and bands, with and without `--separate`, `--breaks` and `--free-from`. The 22 given cases pass too.
- Tour files that were empty, cut short, doubled, nested, linked or piped in, or had a byte order mark, repeated or misspelled fields, nulls, odd or huge numbers, or names in Dzongkha. Each was read rightly or refused with a reason.
- The edges of each option, six runs at once, a full disk, a closed pipe and a missing tour-prices.foreign.
- A month-long tour, a sheet of 500 sizes and a party of 20,000.

### For the owner to decide

None of these breaks a written rule. Each uses examples/druk-path.json.

1. **The sheet shows the company's margins.** README.md calls it a sheet for agents, but it always has the "Lowest margin" column, from which they can work out the costs. Should there be a form without it?
2. **The free place raises prices for parties that don't get one.** With `--free-from 10`, five guests pay 1,358 each instead of 1,274. With `--free-from 2`, a lone traveler pays 3,399 instead of 2,546. It follows from prices never rising down the sheet. Is that wanted?
3. **A party can pay less by booking a guest who doesn't exist.** On the default sheet, four guests pay 6,800 in all, and five pay 6,370. Only the price per guest is kept in order. Should the total be too?
4. **Forgetting to mark the drives hides a loss, with no warning.** With every `"drive": true` taken out and the vehicles still listed, seven guests cost 6,711 instead of 8,256, and their loss of 17 shows as a margin of 1,528. The same goes for `trek` and `pack_animals`, which gives a margin of 599. Should a file be refused if it lists vehicles or animals that no day uses?
5. **A fee that's listed twice is charged twice, if the names differ by a space inside.** Adding `development  fee`, with two spaces, to the camp's fees at 100 per guest takes seven guests from 8,256 to 10,356. A name with a no-break or zero-width space, as in pasted text, is accepted too. NOTES.md only promises to ignore capitals and spaces at either end. Should these count as the same name?
6. **A very large sheet is slower than README.md says, where smaller vehicles cost less per seat.** With seven such kinds, of 3 to 30 seats, `sheet --to 40` took 0.2 seconds, `--to 100` took 3.4, and `--to 200` took 35. That grows faster than the cube, and the example itself takes 2.8 seconds for 200. Are sheets of over 100 guests ever needed?

## 2027-01-08, at a4e1e3f

**No bug found.** This review looked where the one above didn't, and its six points still stand.

### What was tried

All of it went through the built program.

- 400 random tours, with up to 73 guests and 6 kinds of vehicle. A separate script read `itemize --places`, and checked each seat, bed and separate room, and that they match the bill and its totals. It then worked out 390 jumps from those bills, and `compare` gave the same resources and changes, such as `driver 1 -> 2`. Reordering a tour's vehicles, lodgings and days never changed its sheet.
- 600 tours with up to three rates, weights or capacities at an extreme, through all three commands. Each was costed or refused as too large, with no panic. The quotes and margins in `compare` matched exact fractions.
- The call to Python: other modules of the same names in the current folder and on PYTHONPATH, an empty or broken environment, and the program reached by a link or from a folder with spaces. None changed an answer. A markup that's below cost stops `compare` and `sheet` with an error.
- Python paused or killed during a sheet, and the tour file replaced during one. Only the kill had an effect: no sheet, a panic message, and exit code 101, which README.md doesn't list.
- A day trip, a year-long tour, no markup, singles that are very cheap or dear, and the three outputs that README.md shows.

### For the owner to decide

None of these breaks a written rule. Each uses examples/druk-path.json.

1. **Which sizes were a loss depends on separate rooms, and `compare` never counts a supplement.** By default it lists 1, 2, 3, 4 and 7. With `--separate 2` it adds 5 and 9, which lose 223 and 85. Had those two guests each paid the sheet's supplement of 130, then 5, 7 and 9 would all have made money. Did the company charge one on top of its old quotes?
2. **A lone traveler who asks for a separate room pays for it twice.** The sheet's price of 2,546 already covers a single room, and the cost is 2,357 whether they ask or not. Asking adds 130. Should a party of one be spared the supplement?
3. **A repeated option drops the earlier one, with no warning.** `--breaks 4 --breaks 7` gives just the bands 1-6 and 7-16, so six guests pay 2,546 each. With `--breaks 4,7` they pay 1,348. Should a repeat be refused?
4. **A change to the pricing module does nothing until the program is built again.** After adding 1 to each price in legacy/tour_pricing.py, six guests were still quoted 1,177, and 1,178 only after a new build. README.md says that quotes come from that file, and not that the program keeps a copy. Will anyone edit it?
5. **Pairing guests overstates the cost where two singles are cheaper than a twin.** With each single at about a third of the twin's price, six guests cost 6,538 in twins, and 6,154 in singles. NOTES.md says that they're paired anyway. Does any lodging charge that way?
