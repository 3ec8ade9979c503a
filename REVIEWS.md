# Reviews
Bugs 1, 2, 3, 5 and 6 have since been fixed, and so have the bills that couldn't be split into cents and the bunched ties. README.md gives the rest as limits.

## 2027-01-08, after the split in steps (1a935c8)
I read all of src/, and called the package from throwaway programs. I tried the gaps that README.md and NOTES.md name, one value brought into a sum by two routes, odd texts and the limits of `Amount`, the years 1 and 9999, weeks with months, a level carried through a million hours, and many meters. I also split 20,000 drawn flows in steps, by up to five crossing ways, with zeros, ties and negative figures, and then split, priced and revalued the pieces. All of those added up, and nothing panicked.

All dates below are in 2026.

### Bugs, worst first
**1. A piece of a change is counted twice in a total of levels.**
```stet
(january, march) = (Span.month(2026, 1), Span.month(2026, 3))
hires = Flow<People>(Amount(90), january.extended_to(march), "hires")
staff = Level<People>(Amount(100), january.start, "staff")
piece = staff.change_to(staff.after(hires)).during(january)  // 31, from hires and staff
a = Level<People>(Amount(0), january.start, "A").after(piece)
b = Level<People>(Amount(0), january.start, "B").after(piece)
a.plus(b)
```
- Right: refused, since January's hires are in it twice (SPEC.md, and rules 2 and 8). `piece.plus(piece)` is refused, and so is `a.plus(b)` if the piece is `hires.during(january)`, or comes from a change between two readings.
- Seen: `62 at 2026-02-01 from A, B, hires, staff (estimated)`. A piece from `split_in_steps` does the same. With January's piece of a year's 365 hires, eleven such levels add up to 341, and only a twelfth is refused.
- NOTES.md says that such a piece "holds a share of all that the change does", but no rule excuses adding the very same piece twice.

**2. A split in steps takes minutes for many meters that were read at odd times.** Sum one figure of 500 to 1,499 for each meter, from a random second in the 28 days before 1 January to one in the 28 days after 31 March. Split that into January, February and March, in steps of 1.
- Right: a few seconds. The ticket asks for "about as fast as today's split", and README.md says that its time "grows as `split`'s does, and is three to six times as long".
- Seen: twice the meters take four times as long.

| Meters | `split` | `split_in_steps` |
|-|-|-|
| 25,000 | 0.07 s | 4.7 s |
| 100,000 | 0.25 s | 63 s |
| 200,000 | 0.49 s | 253 s |

- `amount()` of an exact piece is slow on this input too. For 20,000 meters, January's piece priced by 31 daily prices took 56 s to give its amount. It took 1.4 s if the meters were read at midnight.

**3. Part of a rounded piece is counted twice, if it lies in zeros from `with_zeros_for`.** "eggs" has 7 for March and 5 for April, and `with_zeros_for` fills January and February. Split it into the first quarter and April, in steps of 12, which gives 12 and 0. Take January to February of the first piece, which is 59/18 from eggs. Carry two levels of 0, "A" and "B", by that, and add them.
- Right: refused, as in bug 1. It is refused if those zeros are recorded as an ordinary flow, and so is adding the part to itself.
- Seen: `59/9 at 2026-03-01 from A, B, eggs (estimated)`, which no longer awaits eggs either.
- NOTES.md says that such zeros, and what rounding added, each hold nothing. But here they're an amount that isn't zero, and rule 2 only excuses mixing a rounded piece with its exact one.

**4. Weeks are rounded before months, if the flow starts in the last days of a month.** Take one figure of 12 for Monday 30 March to 30 June. Split it in steps of 1, in one call, into its four months and its fourteen weeks, each cut off at the flow's ends. The months are exactly 8/31, 120/31, 4 and 120/31.
- Right: months of 0, 4, 4 and 4, as they are without the weeks. NOTES.md says that "longer spans are rounded first" unless that leaves no answer, and it leaves one: a 0 for one of the first nine weeks and for the last two days, and a 1 for each other week. Just one piece would miss its nearest step.
- Seen: months of 1, 4, 4 and 3, so two days of March get a whole hire, and June's 3.87 becomes 3. Three pieces miss their nearest step. The weeks changed the months for 65 of the totals from 1 to 300.

### For the owner to decide
README.md or NOTES.md names each of these but the last. I saw them all, and they could hurt a user.
- **Most bills can't be split into cents.** 1,234 kWh for a quarter at 0.2137 is 263.7058, so its months in steps of 0.01 are refused, and so is the quarter as one piece. Two calls get round that, and give 90.83, 82.04 and 90.83, a cent short of the rounded bill (open question 1).
- **Leaving out one span can lose or invent much of a flow.** In steps of 1, 5 hires for the year give 0 for each month from January to November, and 7 hires give 1 for each, which is 11 (open question 2).
- **Dividing a rounded piece can give negative people or eggs.** Months of 0, 0 and 17, rounded as a quarter to 12, divide into -31/18, -14/9 and 275/18. The ticket asks for this.
- **Two versions of one figure are taken to cancel, or are counted twice, with no mark.** One account carried by 10 from "t", and another by the negation of -10 from "t", total 20. With the negation of a revision to 7, they total 3. One figure at two prices does the same, and so does a piece with its rounded self, though that's an estimate.
- **A change between levels can hide a missing figure.** Berlin and Paris carry a level through January, and Berlin alone carries a new reading through February. The change between those two levels counts as Paris's figure, and February reconciles as balanced.
- **A piece of a total can be added to a figure for the rest of its time.** A quarter's 30 hires, all in March, become an estimated 149/3.
- **Pricing many long figures by the hour takes much memory.** One yearly figure for each of 1,000 meters, at 8,760 hourly prices, took 13 s and 2.6 GB to price and total. Nothing warns of that.

## 2027-01-08, a second look at the same code (cd432f6)
I read the code in src/, and called the package from a throwaway project that added it with `stet add`. I looked where the review above didn't: one level reached by carrying and pricing in either order, two tariffs in a row, one meter read at odd times, many ties, the flow that a reconciliation hands back, and spans from the first moment to the last. I also compared two histories of a million stops and starts that were built apart, and tried to forge values from outside.

I checked 20,000 drawn amounts of up to 400 digits against Python's fractions, through `read`, their text, `to_float`, `to_decimal` and `to_fixed` in each mode. I did the same for 5,000 drawn averages of rates and of levels, and priced rates, at odd microseconds. They all agreed, and nothing panicked.

All dates below are in 2026. The numbers go on from the four bugs above, which are still open.

### Bugs, worst first
**5. A level that's carried and then priced can be added to its own revaluation.** "oil" is 2 for January, and 3 for February and March.
```stet
opening = Level<Liters>(Amount(100), february.start, "tank")
deliveries = Flow<Liters>(Amount(20), february, "deliveries")
gain = opening.revaluation(deliveries, oil)    // 100
value = opening.after(deliveries).priced(oil)  // 360, which is 200 + 60 + the gain
reserve = Level<Euros>(Amount(0), february.start, "reserve").after(gain)
value.plus(reserve)
```
- Right: refused, since the gain is in both (SPEC.md, and rules 2, 8 and 9). It is refused if the 360 is a priced reading of 120 liters, or the priced opening level carried by the priced deliveries and the gain.
- Seen: `460 at 2026-03-01 from deliveries, reserve, tank`, with no mark.
- A sound sum is refused too. The change from `value` to a priced reading of 110 liters on 1 April is -30. With February's priced deliveries and gain, that should be 130, as it is if the 360 was carried by those two. Seen: `"tank" would be counted twice for 2026-02-01..2026-03-01`. A reconciliation of such flows is refused as well.
- Rule 2 excuses one figure at two prices, and README.md says to avoid that by keeping to one tariff and carrying a priced level by its revaluation. But there's one tariff here, and no priced level is carried at all. The last test in tests/valuing.tests is another case, since it leaves a revaluation out.

**6. One meter's bill for ten years takes about a minute to total, if its readings are timed by a clock.** Take one figure of 1 to 100 for each of 87,600 hours, each ending at a random time in the minute after the hour. Price their sum by hourly prices of four decimal places, and ask for `amount()`.
- Right: a few seconds, which the ticket on prices asked for ten years of hours. Pricing each figure, and adding the amounts in pairs with `Amount.plus`, gives the very same fraction in 1.6 s.
- Seen: `priced` takes 0.3 s, and then `amount()` takes as long as below. With microseconds, twice the hours take four times as long.

| Hours | Times are in whole | `amount()` |
|-|-|-|
| 87,600 | seconds | 0.14 s |
| 87,600 | milliseconds | 20 s |
| 87,600 | microseconds, as from `Clock.now()` | 55 s |
| 43,800 | microseconds | 14 s |

- This is akin to bug 2, but it needs only one source and no split, so try both inputs after a fix.

**7. A reconciliation with no flows hands back an exact zero for all time.** This one is small. Reconcile readings of 100 on 1 February and 120 on 1 March with no flows, and take the result's `flow`.
- Right: `Rate.from_flow(flow).during(september)` is refused, as README.md says it is for "time outside its span". And nobody gave a figure, so none should pass for a zero (rule 4).
- Seen: `0 a day during 2026-09-01..2026-10-01 from no source`. `flow.during(july)` is a 0 with no gaps, and `opening.after(flow)` is an exact `100 at 2026-03-01 from tank`, which looks just like a reading.

### For the owner to decide
I saw each of these, and they could hurt a user.
- **Ties bunch a flow at one end of its time.** A year's 100 hires, split into days in steps of 1, all fall before 11 April, so the months come to 31, 28, 31, 10 and then 0. Of 200 hires, none falls before mid-June. NOTES.md's "among equals the earliest in time" asks for this, but README.md only shows 34, 33 and 33. Giving the months in the same call spreads the 100 as 8 or 9 a month.
- **A flow from another time can spoil a reconciliation, even once its source has ended.** Berlin and Paris carry a level through January, and Paris is ended. February is balanced with Berlin's February alone. With January's flows in the list too, it's unconfirmed, and missing Paris. NOTES.md says that a reconciliation "leaves out flows from other times", but their sources stay.
- **A stock that's priced in a foreign currency can't be reconciled by its revaluations.** Price liters in euros, and those euros in dollars. The gain on the oil and the gain on the exchange rate are both from "tank", so the two are refused as counted twice. That follows from the rule on a flow from the level's own stock, which you accepted for another case.
- **Exact daily interest takes minutes.** Carry a balance day by day by `amount().scaled(425, 3650000)`. Ten years took 10 s, and thirty took 223 s. Python's fractions are about as slow, and rounding each day's interest to cents takes 0.03 s, but nothing warns of that.
