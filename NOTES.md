# Notes

## Rules that must always hold
1. Every listed address has exactly one default school for each grade and year.
2. If my child was promised the right to stay, they keep it through that school's last grade.
3. A proposal never changes the official answer for my address.
4. Only the board releases a plan, and what it has released is never edited.
5. Parents see nothing of a plan until the board releases it.
6. If my child has to change schools, I'm told why.
7. No adopted plan is cancelled before it starts, unless the plan that cancels it names it.
8. A brand-new street name never takes away my child's right to stay.
9. The order in which I list my children never changes any child's forecast.
10. Adding a house never changes the official answer for any other address, or takes away a child's
    right to stay.
11. An added house has exactly one default school for each grade and year until a plan retires it or
    its addition is withdrawn, and never one that goes against a range that the board adopted.
12. A withdrawal never changes the schools of any other address, or those that a plan gives an address
    that it lists itself.
13. The list always shows who made each addition, and who withdrew it.
14. If an adopted plan lists my address itself, and I spell it as the plan does, a withdrawal never
    changes my child's right to stay.
15. If my child has to leave a school before the district's last grade, I'm told, and the reason is true.
16. A grade that's taught today loses its school only if an adopted plan that isn't cancelled retires it.

## Other rules
- A school year starts on 1 July, in UTC.
- An address is listed by a plan, for that plan's years and grades, if the plan lists it itself or it
  was added and has joined that plan.
- An addition is shown as it was sent, with its own spellings and order of numbers. Its street needs a
  name that a plan's street could have, so that a plan can retire its houses.
- `not_covered` names the earliest plan that can't place one of the addresses.
- A retired address can be added again once the current plan no longer names it. If a draft would
  inherit it twice, the newer plan's neighbor counts.
- If an address was added twice, withdrawing one addition leaves it in the plans that it joined through
  the other.
- A withdrawal doesn't end a promise. If the withdrawn spelling now matches another street, that
  street's schools don't count against the promises of the plans that were adopted until then.
- If any adopted plan, even a past or cancelled one, lists a house's address itself when the house is
  withdrawn, it still counts against the promises of the plans that were adopted while it stood.
- Any other withdrawn house counts against no promise, even if it was added before the promising plan,
  and even once it's added again or a plan lists it. Nor does one whose withdrawal was saved before
  such houses were remembered.
- `dropped` spells a street that only additions name as the oldest of them that isn't withdrawn does.
- An address that joins a draft isn't in `dropped`, even if another of the replaced plans lists it.
- Where a draft's own ranges overlap on an added house, it has no school, and not its neighbor's.
- Street names match whatever their case, and whatever spaces and periods are between their words,
  but "St" isn't "Street". House numbers are whole numbers, so 12A is 12.
- A plan can list both "Park Way" and "Parkway". A parent's spelling is matched with every street that
  was ever adopted, even a retired one or a cancelled plan's, or that has an addition that isn't
  withdrawn, whatever number or year they ask about. Those are also the official streets for
  `similar_street`.
- A spelling that only its kind of apostrophe keeps from matching one street is as good as that street's
  own, even after a withdrawal that was saved earlier, unless it's a withdrawn street's own spelling. If
  it would match two, it gets 404 even at a withdrawn house, since no promise to it could be kept.
- Two ranges overlap even if they name the same school, or no listed address is in both.
- A proposal is previewed on top of whatever is official now, and is reviewed again when it's
  adopted. Once it's adopted, its lookups give the official answer.
- A withdrawn proposal can still be read, but its lookups get 410.
- A promise outlives the plan that made it, even if that plan is cancelled. The board can't undo a
  mistaken promise.
- While a promise lasts, its school can't close, change its last grade up or down, or drop a grade
  that its promised pupils are still to be in. That doesn't wait for a pupil who repeats or skips a
  grade. They keep the promise, so they may be shown a school that has since closed or dropped their
  grade, with a warning to ask the district, and a projection counts them there.
- A plan needn't keep a promised pupil's class in a year that had no plan when the promise was made.
  The pupil keeps the promise, with the same warning.
- A repeated or skipped grade is forgiven only if it comes after the pupil's first year at the school,
  and after the year of the plan's adoption (or its first year, if that's earlier). A pupil who was
  out of step by then was never promised anything. Plans that were adopted before that year was
  recorded forgive all of a pupil's repeats and skips at the school.
- A stay rule may start years ahead. A pupil who is on course for it holds the right already, so a
  later plan can't void it by moving them first. Once it has started, it covers everyone who was
  enrolled, including transfers and families who move.
- A promise that a forecast shows only from a later year is held once the pupil reaches that year
  still at the school. A pupil who holds several is told the highest grade.
- Forecasts and projections assume that a child moves up a grade each year and uses every exception,
  except that nobody leaves their own default school to join a sibling.
- A forecast leaves out a year in which the child has no school and the plan lacks their grade. But if
  they leave a school that year, it's shown, with no school and a `move`, so long as the plan in force
  the year before had that grade or they have a school in a later year. They aren't `unplaced` in it.
- A child who has to leave their own area's school, which still has their grade, is told
  `grade_goes_elsewhere` only if the grade below theirs goes to another school than theirs in the year
  of the move, and their new grade didn't go to the old school the year before. Otherwise it's
  `boundary_changed`.
- Until the year in which a plan first lists their address, or lists it again, an enrolled child is
  taken to stay at their school for as long as it has their grade. Before any plan starts, a school's
  last grade is taken from the first plan that has it, and it's taken to teach all the younger ones.
- A sibling's place is no promise. It ends when the promised sibling leaves, or when a new plan has
  no such rule. Planners can add a stay rule for that year.
- A pupil who is only arriving at a school may hold the right to stay at once, but a sibling can join
  them only from the next year. One whom the parent gives as enrolled isn't only arriving, even in
  their first year, so a sibling may join them at once.
- A sibling's place can't be handed down: only a pupil with the right to stay lets a sibling in.
- No real pupil is saved. A forecast trusts what the parent says, and isn't proof of enrollment.
- A projection counts a child with no school, as in a draft's gap or overlap, as `unplaced`.
- A review stops looking at streets once it has found 1,000 faults, and says so.
- There can be 500 plans, including released ones. Each can have 10,000 streets, 250,000 addresses,
  50,000 ranges, 500 schools and 1,000 rules of each kind, and a street 5,000 addresses and 200
  ranges. There can be 20 samples of 100,000 children, and a household has at most 12.
- The 50,000 added addresses are all that were ever added, even those that have since been withdrawn, or
  listed or retired by a plan. An addition that would go past that gets 409, if nothing else refuses it.
