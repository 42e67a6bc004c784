# Reviews

Bugs 1, 2, 4 and 5 below have since been mended, and the owner kept 6 as the rule. Bug 3 is still open.

## 2027-01-08, at 87bec70

I ran the built server over HTTP, in the school year 2026. These showed no fault:
- 200 random districts of adoptions, cancellations, additions and withdrawals, with lookups, previews,
  refusals and `dropped` compared with a separate model. Half began on data that 0956ed2 saved.
- Odd street names, extreme years and grades, paging, strangers, a removed planner, a repeated request,
  16 callers at once, kills while busy, and a data file cut short (it logs that, and keeps what's whole).
- Reviews and adoptions with 50,000 added houses, under 21 of the largest plans or 175 small ones.

I didn't try a change of school year.

Below, plans, ranges and schools are for grades 0 to 5, and plans start in 2026 unless a year is given.
*Plan A* lists 1 to 4 Main St, and sends 1 to 99 to ash. *The rule* is a stay rule for oak, grades 3 to
5, from 2029. *The child* is in grade 1 in 2026, and at oak since 2025. Each neighbor is 1 Main St.

### Bugs, worst first

**1. A withdrawal changes a child's schools at an address that the plan lists itself.**
- *Input:* adopt A, and add 5 and 6 Main St. Adopt A with the rule, and then A with 5 listed too. Ask
  for the child at 5 Main St, withdraw the addition, and ask again.
- *Right:* the same both times: oak as `outside_area` in 2026, and ash from 2027 (rule 12). Every plan
  sent the address to ash, so the child was never promised oak.
- *Seen:* the second has oak from 2026 to 2030, with `right_to_stay` through grade 5, also after a
  restart. A projection moves ten such children from ash to oak. NOTES.md says that a withdrawn house
  counts against no promise, but this one is still listed, and the ticket says that rule 12 must hold.

**2. After a withdrawal, the kind of apostrophe that a parent types decides their child's school.**
- *Input:* adopt A, and add 1 "OBrien St". Adopt A with the rule and with 1 "O'Brien St" sent to ash.
  Withdraw the addition. Ask for the child at 1 "O'Brien St", and at 1 "O’Brien St", as a phone types it.
- *Right:* ash from 2027 for both, since README.md says that they mean the same street. No spelling
  showed a promise before the withdrawal, so there was none to keep.
- *Seen:* the first has ash from 2027. The second, like "OBrien St", has oak until 2030 with
  `right_to_stay`. NOTES.md's first question allows such a difference to keep a promise, but this makes one.

**3. A withdrawal gives schools to another address, which has never existed.**
- *Input:* adopt A with the rule, and with 1 "Park Way" and 1 "Parkway" sent to ash. Add 7 "Parkway",
  and withdraw it. Ask for the child at 7 "Park Way".
- *Right:* 404 `not_listed`, as before the withdrawal, and as for 8 "Park Way" (rule 12).
- *Seen:* 200, with oak until 2030 and `right_to_stay`.

**4. A child whose grade is retired loses their school, and the parent isn't told why.**
- *Input:* adopt A with Main St sent to oak. Adopt a copy from 2027 in which the plan, oak and the range
  have grades 0 to 3, with `retired_grades` 4 and 5, and no other school. Ask for a child at 1 Main St
  who is in grade 3 in 2026, and at oak since 2023.
- *Right:* 2027 has no school, and a move from oak with a reason (rule 6), as when an address is retired.
- *Seen:* the forecast, which had oak until 2028, now stops after 2026, with no move or warning. If a
  plan from 2028 brings the grades back, it shows oak in 2026 and 2028, with no 2027 and no move.

### For the owner to decide
I saw each of these too. The first six are gaps that README.md or NOTES.md names.
- **A withdrawn house gains promises.** In bug 1, the child at 6 Main St gets the same right to stay, and
  not 404. They still have it once the house is added again, unchanged.
- **A promise can be lost by spelling the street correctly.** A child was promised oak at the added
  1 "BayRd". The same plan sends its own 1 "Bay Rd" to ash. After the withdrawal, they keep oak only by
  misspelling the street: "Bay Rd" gives ash.
- **A grade can vanish with a clean review.** A draft from 2027 that cancels bug 4's retiring plan, has
  grades 0 to 3 and retires none was ready, and was adopted.
- **Correcting a street's name locks phones out for good.** Once a plan retires "OBrien St" and lists
  "O'Brien St", the spelling "O’Brien St" gets 404, even for a child who was told of a promise with it.
- **A promised repeater is shown a closed school,** with only the warning.
- **A mistyped year in a stay rule can't be undone.** With 2127 for 2027, oak can't close until 2128.
- **A misspelled street in a sample can count children at the wrong school, with no sign.** Under A with
  the rule, ten of the child at 1 "Main St" are at ash in 2027. At 1 "MainSt" they're `staying` at oak,
  and `unplaced` is 0.
- **A withdrawal ignores a body.** Sent `{"numbers": [5]}`, it also withdrew number 6, with 200.
- **Projections at added houses slow down with each adopted plan.** On a street of 5,000 addresses and
  200 ranges with the longest explanations, 100,000 children at added houses took 3 s for 16 years
  under one plan and 51 s under 21, and got 504 under 60. At the street's own addresses they took 1 to
  3 s. On an ordinary street, 21 plans took 4 s, so I don't count it as a bug. README.md says 5 to 8 s.

## 2027-01-08, a second review, at 4ade8eb

The code is the same, so bugs 1 to 4 stand. I ran the built server where the first review didn't, and
moved its clock to change the school year. These showed no fault:
- 224 random districts, through about 900 changes of year and some restarts, with stay and sibling
  rules, closed schools, repeats, skips, additions and withdrawals. Lookups, 29,000 forecasts, previews,
  `dropped` and cancellations matched a model, which I wrote after reading the code. Projections added
  up to the forecasts. The year turned at midnight on 1 July, with no restart.
- Two admins removing each other at once, sessions after a logout, a new password and a kill, misspelled
  fields, and odd names for staff and samples.
- Samples up to 33 MB, the largest plan with the longest ids and names, and public pages behind 490 drafts.

Below, grades are 0 to 5 unless given, plans list 1 to 4 Main St, and each family is at number 1.

### Bugs, worst first

**5. A parent is given a false reason for a move.**
- *Input:* adopt a plan from 2026 that sends Main St to oak, and then to elm: grades 4 and 5 from 2027,
  and grades 0 to 3 from 2028. Ask for a child who is in grade 2 in 2026, and at oak since 2024.
- *Right:* the move to elm in 2028 is `boundary_changed`, as it is for a sibling a year younger. A phased
  redraw moves them both, and the lookup for 2028 has elm for every grade (rule 6).
- *Seen:* `grade_goes_elsewhere`, with "At your address, this grade goes to a different school from the
  one below it." So does a child leaving grade 4 at oak, where grade 5 went to ash, when a new plan sends
  every grade to elm. The schools are right.

**6. A pupil who is only arriving at a school brings a sibling in at once.**
- *Input:* adopt a plan from 2026 that sends Main St to oak, and then to elm: grade 0 from 2027, and all
  grades from 2028. Oak has a stay rule for grades 3 to 5 from 2028, and a sibling rule for all grades
  from 2027. Ask with `year` 2027 for a child in grade 3 who is at oak since 2027, and one in grade 0 who
  isn't enrolled.
- *Right:* the younger is at elm. NOTES.md says that a sibling can join an arriving pupil "only from the
  next year", and that's the answer if the older child's `enrolled` is left out.
- *Seen:* the younger is at oak as a `sibling` from 2027 to 2029. A projection of ten such families has 20
  at oak and none at elm, and not 10 at each.

### For the owner to decide
I saw each of these too. All but the last follow from rules or gaps that README.md or NOTES.md names.
*Plan O* is from 2026, and sends Main St to oak.
- **A promise that was shown in the summer can be lost by repeating a grade.** Under O, on 15 July 2027,
  adopt a move to elm from 2028, with a stay rule for oak's grades 4 and 5. Asked with `year` 2026, a child
  in grade 2 at oak since 2024 may stay through grade 5. Asked in 2027, in grade 2 again with `repeated`
  2027, they have no promise, and move in 2028. That's the forecast that rule 2's proof leaves out.
- **In July, a moved child can be shown another year at their old school.** Main St goes from oak to elm
  in 2027. On 15 July 2027, before term, a parent who gives oak as `enrolled` sees oak for 2027, as
  `outside_area` with no warning, and the move in 2028. In January they saw the move in 2027.
- **Two promises can block every plan for years.** Adopt O with a stay rule for oak's grades 4 and 5 from
  2027. Adopt a plan from 2029 in which oak ends with grade 4, with a rule for grades 3 and 4 from 2029.
  No plan from 2026 to 2028 can now be released: one promise needs oak to end with grade 5, and the other
  with 4. Even without the first rule, a plain copy of O from 2027 is refused.
- **A proposal loses a house if its adoption slips past 1 July.** Add 1 Fern Ct to O, and adopt a plan from
  2027 that retires it. A proposal from 2027 that cancels that plan shows the house a school. On 2 July
  2027 its review is clean and it's adopted at the same revision, but the house gets 404.
- **A later plan ends siblings' places with a clean review,** if it just leaves the sibling rule out. A
  child who had oak until 2030 then moves in 2028.
- **A first plan can't tell parents that it closes their school.** If it starts in 2027 and leaves oak out,
  a child at oak gets 400 `unknown_school`. Without `enrolled`, they get no move or reason.
- **An adopted plan's review shows false faults.** One that's still to start isn't ready, and lists its own
  id in `unnamed_cancellations`.
