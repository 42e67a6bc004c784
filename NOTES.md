# Notes

## Open questions
- **Does a promise outlive the plan that made it?** The spec says that a pupil "keeps it", so it
  does. No later plan can take it back.

## Rules that must always hold
1. Every listed address has exactly one default school for each grade and year.
2. If my child was promised the right to stay, they keep it through that school's last grade.
3. A proposal never changes the official answer for my address.
4. Only the board releases a plan, and what it has released is never edited.
5. Parents see nothing of a plan until the board releases it.
6. If my child has to change schools, I'm told why.
