# Reviews

## 2027-01-08, at 87bec70

I ran the built server over HTTP, in the school year 2026. These showed no fault:
- 200 random districts of adoptions, cancellations, additions and withdrawals, with lookups, previews,
  refusals and `dropped` compared with a separate model. Half began on data that 0956ed2 saved.
- Odd street names, extreme years and grades, paging, strangers, a removed planner, a repeated request,
  16 callers at once, kills while busy, and a data file cut short (it logs that, and keeps what's whole).
- Reviews and adoptions with 50,000 added houses, under 21 of the largest plans or 175 small ones.

I didn't try a change of school year.

Below, plans, ranges and schools are for grades 0 to 5, and plans start in 2026 unless a year is given.
*Plan A* lists 1 to 4 Main St, and sends 1 to 99 to ash. *The rule* is a stay rule for oak, grades 3 to
5, from 2029. *The child* is in grade 1 in 2026, and at oak since 2025. Each neighbor is 1 Main St.

### Bugs, worst first

**1. A withdrawal changes a child's schools at an address that the plan lists itself.**
- *Input:* adopt A, and add 5 and 6 Main St. Adopt A with the rule, and then A with 5 listed too. Ask
  for the child at 5 Main St, withdraw the addition, and ask again.
- *Right:* the same both times: oak as `outside_area` in 2026, and ash from 2027 (rule 12). Every plan
  sent the address to ash, so the child was never promised oak.
- *Seen:* the second has oak from 2026 to 2030, with `right_to_stay` through grade 5, also after a
  restart. A projection moves ten such children from ash to oak. NOTES.md says that a withdrawn house
  counts against no promise, but this one is still listed, and the ticket says that rule 12 must hold.

**2. After a withdrawal, the kind of apostrophe that a parent types decides their child's school.**
- *Input:* adopt A, and add 1 "OBrien St". Adopt A with the rule and with 1 "O'Brien St" sent to ash.
  Withdraw the addition. Ask for the child at 1 "O'Brien St", and at 1 "O’Brien St", as a phone types it.
- *Right:* ash from 2027 for both, since README.md says that they mean the same street. No spelling
  showed a promise before the withdrawal, so there was none to keep.
- *Seen:* the first has ash from 2027. The second, like "OBrien St", has oak until 2030 with
  `right_to_stay`. NOTES.md's first question allows such a difference to keep a promise, but this makes one.

**3. A withdrawal gives schools to another address, which has never existed.**
- *Input:* adopt A with the rule, and with 1 "Park Way" and 1 "Parkway" sent to ash. Add 7 "Parkway",
  and withdraw it. Ask for the child at 7 "Park Way".
- *Right:* 404 `not_listed`, as before the withdrawal, and as for 8 "Park Way" (rule 12).
- *Seen:* 200, with oak until 2030 and `right_to_stay`.

**4. A child whose grade is retired loses their school, and the parent isn't told why.**
- *Input:* adopt A with Main St sent to oak. Adopt a copy from 2027 in which the plan, oak and the range
  have grades 0 to 3, with `retired_grades` 4 and 5, and no other school. Ask for a child at 1 Main St
  who is in grade 3 in 2026, and at oak since 2023.
- *Right:* 2027 has no school, and a move from oak with a reason (rule 6), as when an address is retired.
- *Seen:* the forecast, which had oak until 2028, now stops after 2026, with no move or warning. If a
  plan from 2028 brings the grades back, it shows oak in 2026 and 2028, with no 2027 and no move.

### For the owner to decide
I saw each of these too. The first six are gaps that README.md or NOTES.md names.
- **A withdrawn house gains promises.** In bug 1, the child at 6 Main St gets the same right to stay, and
  not 404. They still have it once the house is added again, unchanged.
- **A promise can be lost by spelling the street correctly.** A child was promised oak at the added
  1 "BayRd". The same plan sends its own 1 "Bay Rd" to ash. After the withdrawal, they keep oak only by
  misspelling the street: "Bay Rd" gives ash.
- **A grade can vanish with a clean review.** A draft from 2027 that cancels bug 4's retiring plan, has
  grades 0 to 3 and retires none was ready, and was adopted.
- **Correcting a street's name locks phones out for good.** Once a plan retires "OBrien St" and lists
  "O'Brien St", the spelling "O’Brien St" gets 404, even for a child who was told of a promise with it.
- **A promised repeater is shown a closed school,** with only the warning.
- **A mistyped year in a stay rule can't be undone.** With 2127 for 2027, oak can't close until 2128.
- **A misspelled street in a sample can count children at the wrong school, with no sign.** Under A with
  the rule, ten of the child at 1 "Main St" are at ash in 2027. At 1 "MainSt" they're `staying` at oak,
  and `unplaced` is 0.
- **A withdrawal ignores a body.** Sent `{"numbers": [5]}`, it also withdrew number 6, with 200.
- **Projections at added houses slow down with each adopted plan.** On a street of 5,000 addresses and
  200 ranges with the longest explanations, 100,000 children at added houses took 3 s for 16 years
  under one plan and 51 s under 21, and got 504 under 60. At the street's own addresses they took 1 to
  3 s. On an ordinary street, 21 plans took 4 s, so I don't count it as a bug. README.md says 5 to 8 s.
