# Notes

## Rules that must always hold
1. Every listed address has exactly one default school for each grade and year. An added house has one
   until a plan retires it or its addition is withdrawn, and never one that goes against a range that the
   board adopted.
2. If my child was promised the right to stay, they keep it through that school's last grade. No brand-new
   street name or added house takes it away.
3. A proposal never changes the official answer for my address.
4. Only the board releases a plan, and what it has released is never edited.
5. Parents see nothing of a plan until the board releases it.
6. If my child has to change schools, or leave one before the district's last grade, I'm told why, and the
   reason is true.
7. No adopted plan is cancelled before it starts, unless the plan that cancels it names it.
8. A grade that's taught today loses its school only if an adopted plan that isn't cancelled retires it.
9. The order in which I list my children never changes any child's forecast.
10. Adding a house never changes the official answer for any other address.
11. A withdrawal never changes the schools of any other address, or those that a plan gives an address
    that it lists itself. If an adopted plan lists my address itself, and I spell it as the plan does, a
    withdrawal never changes my child's right to stay either.
12. The list always shows who made each addition, and who withdrew it.

## Other rules

### Plans
- A school year starts on 1 July, in UTC. A plan's `grades` are 0 to 12 by default, and grade -1 is the
  year before kindergarten.
- An address is listed by a plan, for that plan's years and grades, if the plan lists it itself or it
  was added and has joined that plan.
- Two ranges overlap if they have the same `start_year` and share a number and a grade, even if they name
  the same school, or no listed address is in both.
- A review lists gaps, overlaps, ranges whose school doesn't teach their grades, official addresses that
  aren't listed, `retired` or joining the plan, official grades that are in neither its `grades` nor its
  `retired_grades`, official promises that it has no room for, and `unnamed_cancellations`.
- A plan answers for the addresses and grades of each plan that it would replace. If it starts after the
  current school year, that includes the plan in force in the year before its own.
- Only the first official plan may start in a past year.
- A plan cancels each adopted plan whose first year is after the current school year and no earlier than
  its own, unless that one is already cancelled. Its outline has to list their ids in `cancels`. Listing
  another adopted plan does nothing, and any other id gets 400 `not_adopted`.
- A cancelled plan stays final, and shows `cancelled_by`, alone and in the list.
- A proposal is previewed on top of whatever is official now, and is reviewed again when it's adopted.
  Once it's adopted, its lookups, forecasts and projections give the official answer.
- A withdrawn proposal can still be read, but its lookups, forecasts and projections get 410.

### Spelling
- Street names match whatever their case, and whatever spaces and periods are between their words, but
  "St" isn't "Street". A plan can list both "Park Way" and "Parkway".
- If a parent's spelling matches no street, and just one would match were the three apostrophes (' ‘ ’)
  the same, it means that one. Failing that, it's compared ignoring all spaces, periods and apostrophes.
- The official streets are all that were ever adopted, even a retired one or a cancelled plan's, and those
  with an addition that isn't withdrawn. A spelling is matched with all of them, and with a previewed
  plan's, whatever number or year is asked about.
- A spelling that finds a street by its apostrophes gets the same answers as that street's own, unless it's
  a withdrawn street's own spelling. If it would find two, it gets 404 even at a withdrawn house.

### Promises
- Before a stay rule starts, an enrolled pupil who is on course for it already holds its promise, unless a
  year until then counts against them. One does if, as things stood when the promising plan was adopted,
  their address went to another school or their school didn't teach their grade. Being unlisted then, as
  a renamed street or a house that was added since is, doesn't count.
- Once a stay rule has started, it covers everyone who was enrolled, including transfers and families who
  move.
- A promise that a forecast shows only from a later year is held once the pupil reaches that year still at
  the school. A pupil who holds several is told the highest grade.
- A repeated or skipped grade is forgiven only if it comes after the pupil's first year at the school,
  and after the year of the plan's adoption (or its first year, if that's earlier). Plans that were
  adopted before that year was recorded forgive all of a pupil's repeats and skips at the school.

### Siblings
- A child who may stay where they are does. One who could join siblings at several schools joins the one
  whose right lasts until the latest year, or on a tie the school whose id sorts first.
- A sibling's place is no promise, and lets no other sibling in. It ends when the promised sibling leaves,
  or when a new plan has no such rule.
- A pupil who is only arriving at a school may hold the right to stay at once, but a sibling can join
  them only from the next year. One whom the parent gives as enrolled isn't only arriving, even in
  their first year.

### Forecasts and projections
- Both assume that a child moves up a grade each year and uses every exception, except that nobody leaves
  their own default school to join a sibling. No real pupil is saved.
- A child who is taken to stay put, until a plan first lists their address or lists it again, does so for
  as long as their school has their grade. Before any plan starts, a school's last grade is taken from the
  first plan that has it, and it's taken to teach all the younger ones.
- A forecast leaves out a year in which the child has no school and the plan lacks their grade. But if
  they leave a school that year, it's shown, with no school and a `move`, so long as the plan in force
  the year before had that grade or they have a school in a later year. They aren't `unplaced` in it.
- A child who has to leave their own area's school, which still has their grade, is told
  `grade_goes_elsewhere` only if the grade below theirs goes to another school than theirs in the year
  of the move, and their new grade didn't go to the old school the year before. Otherwise it's
  `boundary_changed`.
- A projection counts a child with no school, as in a draft's gap or overlap, as `unplaced`. It counts a
  promised pupil at their school even if that has closed.

### Additions
- The current plan is the one in force this school year, or else the first to come. A house joins it for
  all of its years, and then each plan that's due to follow, stopping at one that lists or retires it.
- A house that follows its neighbor gets the same explanation. Where a draft's own ranges overlap on a
  house, it has no school, and not its neighbor's.
- A plan can place a house if it lists the neighbor itself, or if its ranges leave the house no gap.
- A draft or proposal inherits the houses of the plans that it answers for, unless it lists or retires
  them itself. Those that it can place join it, in previews and on adoption, and the rest are in its
  review's `dropped`. An address that joins it isn't there, even if another of those plans lists it.
- `dropped` spells a street that only additions name as the oldest of them that isn't withdrawn does.
- A plan's own streets, `address_count` and `revision` never show an added house, and `streets_from`
  doesn't copy one.
- An addition is shown as it was sent, with its own spellings and order of numbers. Its street may be new,
  but needs a name that a plan's street could have.
- After 400 for a bad form, an addition gets the first of these refusals that applies:
  - 400 `unknown_neighbor`, if there's no current plan or it doesn't list the neighbor itself.
  - 409 `similar_street`, if the street isn't official, and differs from one that is only in spaces,
    periods or apostrophes.
  - 409 `already_listed`, if the current plan lists or retires one of the addresses, or one has joined it.
  - 409 `not_covered`, which names the earliest plan that an address would join and that can't place it.
  - 409, if it would go past the quota of added addresses.
- A retired address can be added again once the current plan no longer names it. If a draft would
  inherit it twice, the newer plan's neighbor counts.

### Withdrawals
- A withdrawal reads no body, and a second one gets 409 `already_withdrawn`.
- Its houses leave each plan that they joined through it, even by inheritance, for all of that plan's
  years, and can be added again. An address that was added twice stays in the other addition's plans.
- Where no plan lists the house any more, a lookup gets 404. So does a forecast, unless one of the children
  holds a promise.
- If any adopted plan, even a past or cancelled one, lists a house's address itself when the house is
  withdrawn, it still counts against the promises of the plans that were adopted while it stood.
- Any other withdrawn house counts against no promise even once it's added again or a plan lists it. Nor
  does one whose withdrawal was saved before such houses were remembered.
- If a withdrawn spelling now matches another street, that street's schools don't count against the
  promises of the plans that were adopted until then.
