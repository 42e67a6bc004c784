# Notes

## Open questions
- **Does a promise outlive the plan that made it?** The spec says that a pupil "keeps it", so it
  does, even if that plan is replaced before it starts. The board can't undo a mistaken promise.
- **What if a school's last grade changes?** It can't while a promise lasts, up or down, and nor
  can the school close, or drop a grade that its promised pupils are still to be in. That wait
  assumes that nobody repeats or skips a grade. A pupil who does keeps the right, so they may be shown
  a school that has since closed or dropped their grade, with a warning to ask the district, and a
  projection counts them there. Should they be moved instead, or should a closing wait longer?
- **Does every repeated grade count as if the pupil had moved up?** Only one that's repeated after
  the pupil's first year at the school, and after the year of the plan's adoption (or its first year,
  if that's earlier). A pupil who had fallen behind by then was never promised anything. Plans that
  were adopted before that year was recorded forgive all of a pupil's repeats at the school. The same
  goes for a skipped grade.
- **Is a sibling's place a promise?** It's taken not to be. It ends when the promised sibling
  leaves, or when a new plan has no such rule. Planners can add a stay rule for that year.
- **Does a pupil who is only arriving at a school bring a sibling?** They may hold the right to stay
  at once, but a forecast lets a sibling join them only from the next year.
- **Is a promise tied to the pupil's address?** It's taken not to be, once its rule has started. It
  covers everyone who is enrolled, including transfers and families who move. Until then it is: a
  parent who was told that their child may stay loses that if they move to an address that the
  promising plan doesn't send to the school, even a new house or a renamed street.
- **Should adopting a plan cancel one that hasn't started?** It does, and the review doesn't mention
  it. So adding a house to this year's map cancels a redraw that was adopted for a later year, apart
  from its promises. The review could refuse that unless the plan names what it cancels.
- **Are "N.W. 5th St" and "NW 5th St" one street?** They're taken not to be, and nor are "Mc Kinley"
  and "McKinley", or names with different apostrophes. So a parent has to use the planners' spelling,
  and a plan can list both. A looser match would also merge "Park Way" with "Parkway".
- **How many stay rules will be adopted over the years?** Forecasts and projections read all of them,
  even copies and those that have run out. The largest sample takes about 2 s for each 1,000, and gets
  504 after two minutes. At 400,000, which the quotas allow, a large family's forecast takes 2 s.
- **Should real pupils be on record?** The spec only mentions made-up households, so none is saved.
  A forecast trusts what the parent says, and isn't proof of enrollment.

## Rules that must always hold
1. Every listed address has exactly one default school for each grade and year.
2. If my child was promised the right to stay, they keep it through that school's last grade.
3. A proposal never changes the official answer for my address.
4. Only the board releases a plan, and what it has released is never edited.
5. Parents see nothing of a plan until the board releases it.
6. If my child has to change schools, I'm told why.

## Other rules
- A school year starts on 1 July, in UTC.
- An address is listed by a plan, for that plan's years and grades. So a new house is added by
  adopting a copy of the official plan that lists it, which may start in the current year. A plan
  that was adopted for a later year then has to be copied, given the house, and adopted again.
- Street names match whatever their case, and whatever spaces and periods are between their words,
  but "St" isn't "Street". House numbers are whole numbers, so 12A is 12.
- Two ranges overlap even if they name the same school, or no listed address is in both.
- A proposal is previewed on top of whatever is official now, and is reviewed again when it's
  adopted. Once it's adopted, its lookups give the official answer.
- A withdrawn proposal can still be read, but its lookups get 410.
- A stay rule may start years ahead. A pupil whom its plan would have left at the school until then,
  by default, holds the right already. So a later plan can't void it by moving them first.
- A promise that a forecast shows only from a later year is held once the pupil reaches that year
  still at the school. A pupil who holds several is told the highest grade.
- Forecasts and projections assume that a child moves up a grade each year and uses every exception,
  except that nobody leaves their own default school to join a sibling.
- Until the year in which a plan first lists their address, or lists it again, an enrolled child is
  taken to stay at their school for as long as it has their grade. Before any plan starts, a school's
  last grade is taken from the first plan that has it.
- A sibling's place can't be handed down: only a pupil with the right to stay lets a sibling in.
- A projection counts a child with no school, as in a draft's gap or overlap, as `unplaced`.
- A review stops looking at streets once it has found 1,000 faults, and says so.
- There can be 500 plans, including released ones. Each can have 10,000 streets, 250,000 addresses,
  50,000 ranges, 500 schools and 1,000 rules of each kind, and a street 5,000 addresses and 200
  ranges. There can be 20 samples of 100,000 children, and a household has at most 12.
