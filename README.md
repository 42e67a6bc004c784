# School Boundary Announcements

An HTTP service that drafts and publishes school attendance areas. Planners write ranges of house
numbers by side, grade and starting year, with rules for current pupils and their siblings. The
service finds gaps and overlaps, and projects enrollment. Once the board releases a plan, parents
see each child's school for each coming year, and the reason for any move. Planners can list new
houses between plans, and withdraw an addition that was a mistake.

## Running it

    stet build
    ADMIN_NAME=root ADMIN_PASSWORD='a long password' tmp/main

It listens on `HOST` and `PORT` (127.0.0.1:8080), and keeps its data in the folder `DATA` (data/).
`HOSTS` lists the names that it answers to when it's deployed.

## An example

This drafts a plan that moves the odd side of Main St from Oak to Elm in 2027, and lets Oak's older
pupils stay and bring their siblings. It then adopts the plan, and asks as a parent.

```sh
api=127.0.0.1:8080
field() { python3 -c "import json, sys; print(json.load(sys.stdin)['$1'])"; }
token=$(curl -s $api/login --json '{"name": "root", "password": "a long password"}' | field token)
staff() { curl -s -H "Authorization: Bearer $token" "$@"; echo; }

k5='"grades": {"first": 0, "last": 5}'
plan=$(staff $api/plans --json '{"title": "Relief for Oak", "first_year": 2026, '"$k5"',
  "schools": [{"id": "oak", "name": "Oak Elementary", '"$k5"', "capacity": 300},
              {"id": "elm", "name": "Elm Elementary", '"$k5"', "capacity": 300}],
  "stay_rules": [{"school": "oak", "grades": {"first": 4, "last": 5}, "start_year": 2027}],
  "sibling_rules": [{"school": "oak", '"$k5"', "start_year": 2027}]}' | field id)
staff -X PUT $api/plans/$plan/streets/Main%20St --json '{"numbers": [1, 2, 3, 4], "ranges": [
  {"from": 1, "to": 99, "side": "both", '"$k5"', "start_year": 2026, "school": "oak"},
  {"from": 1, "to": 99, "side": "odd", '"$k5"', "start_year": 2027, "school": "elm",
   "explanation": "Oak is crowded."}]}'
staff $api/plans/$plan/review

home='"street": "Main St", "number": 3,
  "children": [{"grade": 4, "enrolled": {"school": "oak", "since": 2022}}, {"grade": 2}]'
staff -X PUT $api/samples/guess --json '{"year": 2026, "households": [{'"$home"', "count": 40}]}'
staff "$api/samples/guess/projection?plan=$plan&years=3"

staff $api/plans/$plan/adopt --json '{"revision": 2}'
curl -s $api/official/forecast --json '{"year": 2026, '"$home"'}'
```

The older child finishes at Oak. The younger stays there in 2027 as a sibling, and moves to Elm in
2028, with the reason `sibling_place_ended`.

## How plans work

- **Years and grades.** The year 2027 is 2027-28. Grade 0 is kindergarten, and -1 is the year before.
- **A plan** is a whole map of the district from its `first_year` on, for its `grades` (0 to 12 by
  default). It starts as a draft, which only staff see. The board can release it as a proposal, and
  can adopt a draft or a proposal as final. The newest final plan that has started is official.
- **A plan cancels** each adopted plan whose first year is after the current school year and no
  earlier than its own, unless that one is already cancelled. Its outline has to list their ids in
  `cancels`. Listing another adopted plan does nothing, and any other id gets 400 `not_adopted`.
  A cancelled plan stays final, keeps its promises, and shows `cancelled_by`, alone and in the list.
- **A range** lasts until one with a later `start_year` takes the same address and grade, which is
  how a change is phased in. Two with the same `start_year` overlap.
- **A stay rule** covers those who are at the school in the year before its `start_year`, and who
  then enter one of its `grades`. They may stay through the school's last grade. A pupil who was on
  course for that keeps the right if they repeat or skip a grade.
- **Before a stay rule starts,** an enrolled pupil already holds its promise, unless a year until then
  counts against them. One does if, as things stood when the promising plan was adopted, their address
  went to another school or their school didn't teach their grade. Being unlisted then, as a renamed
  street or a house that was added since is, doesn't count. **So a family that moves into what was
  another school's area before the rule starts gives the promise up.**
- **A sibling rule** lets a child in its `grades` attend while a sibling has the right to stay there.
  A child who may stay where they are does. One who could join siblings at several schools joins the
  one whose right lasts until the latest year, or on a tie the school whose id sorts first.
- **A review** must be clean before a release. It lists gaps, overlaps, ranges whose school doesn't
  teach their grades, official addresses that aren't listed, `retired` or joining it, official grades
  that are in neither its `grades` nor its `retired_grades`, official promises that the plan has no
  room for, and `unnamed_cancellations`. Only the first official plan may start in a past year.
- **A parent's spelling** of a street, in a lookup or a forecast, means the street that it matches
  apart from case and the spaces and periods between words. If there's none, and just one would match
  were the three apostrophes (' ‘ ’) the same, it means that one, and gets the same answers as its own
  spelling. Failing that, it's compared ignoring all spaces, periods and apostrophes, and gets 404
  unless just one street fits. Only the streets of adopted plans and of additions that aren't withdrawn
  count, with those of the previewed plan. Paths, samples and additions don't get these further tries.
- **A child** is described as they are in `year`, which is the current one by default. Give
  `enrolled` if they're at a school, or a promise that has already started is missed. Its optional
  `repeated` lists the years in which they repeated a grade, and `skipped` those in which they went
  up by an extra one.

## Adding houses

A planner lists 1 to 500 new houses on one street, which may be new too, without the board:

```sh
staff $api/additions --json '{"street": "Fern Ct", "numbers": [1, 2],
  "neighbor": {"street": "Main St", "number": 3}}'
```

- **A house joins** the *current plan*, which is the one in force this school year or else the first
  to come, for all of its years. It also joins each plan that's due to follow, stopping at one that
  lists or retires it. Lookups, forecasts and projections then treat it as listed. A plan's own
  streets, `address_count` and `revision` never show it, and `streets_from` doesn't copy it.
- **Its school,** for each grade and year, comes from the plan's ranges for its own street and number.
  Where none applies, it goes where its neighbor does, with the same explanation. A plan *can place*
  it if it lists the neighbor itself, or if its ranges leave the house no gap.
- **A draft or proposal inherits** the houses that have joined any plan that it would replace, unless
  it lists or retires them itself. Those that it can place join it, in previews and on adoption. The
  rest are in its review's `dropped`. If it starts after the current school year, the plan in force in
  the year before its own counts as one that it would replace, for that plan's own addresses and for
  `dropped_grades` too. So cancelling a plan doesn't silently keep what it retired.
- **An addition can't be edited or deleted.** A plan can move or retire its houses, and a planner can
  withdraw it.

A refusal adds nothing. After 400 for a bad form, it's the first of these that applies:

| Refusal | Why |
|-|-|
| 400 `unknown_neighbor` | There's no current plan, or it doesn't list the neighbor itself |
| 409 `similar_street` | The street isn't official, and differs from one that is only in spaces, periods or apostrophes |
| 409 `already_listed` | The current plan lists or retires one of the addresses, or one has joined it |
| 409 `not_covered` | A plan that an address would join can't place it. The message has its id |

## Withdrawing an addition

`POST /additions/:id/withdraw` takes no body, and can't be undone. A second one gets 409
`already_withdrawn`. The addition stays in the list, with `withdrawn_at` and `withdrawn_by`, and still
counts against the quota.

- **Its houses leave** each plan that they joined through it, even by inheritance, for all of that
  plan's years. They can be added again. A plan that lists or retires one itself still does.
- **Its street** stops being official, unless an adopted plan has it, or another addition that isn't
  withdrawn.
- **A right to stay outlasts it.** Where no plan lists the house any more, a lookup gets 404. So does a
  forecast, unless one of the children holds a promise.
- **Where an adopted plan lists the address itself,** a withdrawal neither makes a promise nor ends one.
  Any other withdrawn house counts against no promise, so a child there may gain one.
- **A withdrawn street's own spelling keeps its promises,** even once it means another street, and even
  if it differs from that one only in its kind of apostrophe. So does a spelling that only finds that
  street by the loosest comparison. **Either can show a right to stay that the plan's spelling doesn't.**

NOTES.md has the finer points and the quotas.

## Routes

Staff send the token from `/login` as a bearer token. Each role can do all that those above it can.
An error is `{"error": CODE, "message": …}`. The lists of plans, streets and additions come in pages:
pass `limit`, and a page's `next` as `from`. In a path, a slash in a street's name is written as it
is, as in `streets/24%201/2%20Rd`, and one in a sample's name as `%2F`.

| Who | Route | What it does |
|-|-|-|
| Anyone | `GET /official/schools?street=&number=&year=` | An address's default school for each grade |
| | `POST /official/forecast` | Each child's years, for `{street, number, year?, children}` |
| | `GET /plans/:id/schools`, `POST /plans/:id/forecast` | The same, as if that plan were adopted |
| | `GET /plans`, `GET /plans/:id` | Released plans, and for staff also drafts |
| | `GET /plans/:id/streets`, `GET /plans/:id/streets/:street` | A plan's addresses and ranges |
| | `POST /login`, `GET /healthz` | |
| Planner | `POST /plans?streets_from=` | Starts a draft, perhaps with another plan's streets |
| | `PUT`, `DELETE /plans/:id` | Replaces all but its streets, or deletes it |
| | `PUT`, `DELETE /plans/:id/streets/:street` | Saves `{numbers, retired?, ranges}`, or deletes it |
| | `GET /plans/:id/review` | What has to be mended before a release |
| | `POST /additions` | Adds `{street, numbers, neighbor}`, and gives it an `id`, `added_at` and `added_by` |
| | `POST /additions/:id/withdraw` | Withdraws one, and gives it `withdrawn_at` and `withdrawn_by` |
| | `GET /additions` | The additions, newest first |
| | `GET /samples`; `GET`, `PUT`, `DELETE /samples/:name` | Made-up households |
| | `GET /samples/:name/projection?plan=&years=` | Pupils by school, year and grade |
| | `POST /logout`, `POST /password` | The second takes `{old_password, password}` |
| Board | `POST /plans/:id/propose`, `POST /plans/:id/adopt` | Releases the `{revision}` that the board read |
| | `POST /plans/:id/withdraw` | Withdraws a proposal |
| Admin | `GET`, `POST /staff`; `DELETE /staff/:id` | Accounts, as `{name, password, role}` |

Each year of a forecast has the `school`, the `default_school`, `may_stay_through_grade` if there's
a promise, and a `basis`: `area`, `right_to_stay`, `sibling`, `outside_area` or `not_yet_listed`. A
`move` has a `message` for the parent, the planners' `explanation`, and a `reason`:
`finished_school`, `boundary_changed`, `grade_goes_elsewhere`, `school_closed`, `grades_changed`,
`not_listed`, `sibling_place_ended` or `outside_area`. A year has a `warning` if its school has no
class for the child. If a plan retires the grade that a child is about to enter, that year is shown
with a `move` and no `school`.

## Time and memory near the quotas

- The largest plan takes up to 3 s to adopt, and 5 to 8 s to project for the largest sample, even
  with 50,000 added houses.
- Each plan keeps its own record of the houses that have joined it. With a plan for every year to
  2200, adding 500 takes about 0.3 s, and 50,000 on streets with ordinary names take about 250 MB.
  Withdrawing 500 that have joined all 500 plans takes about 2.5 s, and other changes wait for it.
- Projections at added houses slow down with each adopted plan.
- Forecasts and projections read every stay rule that was ever adopted, even copies and those that
  have run out. The largest sample takes about 2 s for each 1,000, and gets 504 after two minutes. At
  400,000, which the quotas allow, a large family's forecast takes 2 s.
- Each copy of the largest plan takes about 37 MB of memory, so the quota of 500 allows about 18 GB.
  A released plan counts against that quota for good.

## What's proved, and what isn't

Each of NOTES.md's rules is below, with where its proof stops. The proofs are about calls that
return, and they trust the store and the HTTP and JSON libraries. Those about saved data follow
every route from an empty store, so data from an older version rests on the checks made as it was
saved. Matching a street's spelling, and which school year it is today, are only tested.

**1. One default school**
- *Proved:* in a released plan, each address has exactly one range in force for each of the plan's
  grades and years, to a school that teaches that grade. A street is said to have gaps or overlaps
  only if it does. Adopting a plan adds a true copy of it to the official record.
- *Proved:* the official lookup answers just for the addresses that the plan in force lists or that
  have joined it. It gives each of the plan's grades once, with that range's school, or for an added
  house as in 11. A parent's lookup under a proposal has every grade too, if it answers.
- *Proved:* a forecast's `default_school` is that same school, and it says `area` just when the child
  is there. The child has a school in every coming year for which their address has one.
- *Only tested:* the details of a review, and that an address can't be dropped unless it's retired.

**2. A promise is kept**
- *Proved:* a forecast shows each promise that a child holds. Once it says that they may stay through
  a grade, it has them at that school in every year until then.
- *Proved:* if an official forecast says that an enrolled child may stay at their present school,
  asking again from that year or a later one still has them there through that grade. No new plan,
  addition or withdrawal changes that, nor does a repeat or skip that the parent reports. The child
  has to be still at that school, and **at the same address, spelled the same way,** or at a brand-new
  one. The proof leaves out a first forecast that starts before the year in which one of the official
  plans was announced.
- *Proved:* withdrawing a house doesn't get its forecast refused, if one of the children holds a
  promise. But asking again isn't always answered: a parent's spelling gets 404 once two streets fit
  it, and they then have to spell the street as the planners do.
- *Proved:* an adopted plan keeps the classes of each earlier stay rule's pupils, even before that
  rule starts, and their school's last grade. **That leaves out a pupil who repeats or skips a grade,**
  whose school may close or drop their grade, and years that had no plan when the promise was made
  (see NOTES.md). Each year under a plan has a `warning` just if the school shown has no class for
  the child.
- *Only tested:* that the claims' definition of who holds a promise is the one given above, and the
  year that's recorded for a plan's announcement.

**3. A proposal never changes the official answer**
- *Proved:* no route changes the official record, except by a board member's adopting a plan, or by an
  addition or a withdrawal, which changes no plan. None of them alters the plans that it has. The two
  official handlers read nothing else that's saved, and reply with just what that record gives for the
  request and the time.
- *Only tested:* that the two `/official` paths lead to those handlers.

**4. Only the board releases a plan**
- *Proved:* only a board member or an admin changes a plan's status, and a released plan's title,
  schools, rules and streets never change.
- *Only tested:* signing in, and who may call each route.

**5. Drafts are hidden**
- *Proved:* adding, editing or deleting a draft changes no public reply or refusal about one plan, one
  street, an address's schools or a forecast. The lists of plans and streets show the public only
  what's released. No route is open to parents but those in the table above.
- *Only tested:* that the lists' pages and refusals don't hint at a draft, and that each handler
  passes on who is really asking. That test finds the routes itself, so it covers new ones. Nothing
  checks how long a reply takes.

**6. A move has a reason**
- *Proved:* a year of a forecast has a `move` just where the child leaves the school that was shown
  before it, for another or for none, and it names the school that they left. 15 has which years are
  shown, and the reasons.

**7. No plan is cancelled unnamed**
- *Proved:* no route adopts a plan that keeps an adopted one from coming into force in a later school
  year, unless its `cancels` names that one.
- *Only tested:* which ids a review lists, `cancelled_by`, and that `cancels` has only adopted plans.

**8. A new street name takes no promise away**
- *Proved:* what a parent was told still holds, as in 2, when they ask again from any address that no
  adopted plan listed, itself or by an addition, when they first asked.

**9. The order of children changes nothing**
- *Only tested:* this, on generated families, and which sibling a child joins.

**10. Adding a house harms nobody**
- *Proved:* after an addition, an official lookup or forecast for any other address, however it's
  spelled, gets the same answer as before, or is still refused. What a parent was told still holds as
  in 2 and 8, including at the added address. A refused addition changes nothing.

**11. An added house has one school**
- *Proved:* under each official plan that it has joined, a house has exactly one school for each grade
  and year, which teaches that grade. It's that of the plan's range in force for the house, or the
  neighbor's only if there's none. A house never leaves a plan unless its address is recorded as
  withdrawn.
- *Only tested:* which plans a house joins, that its neighbor is the one that the planner named, which
  additions are refused and why, and that a later plan inherits a house or has it in `dropped`.

**12. A withdrawal harms no other address**
- *Proved:* after a withdrawal, an official lookup or forecast that found any other listed address gets
  the same answer as before, however it's spelled. That leaves out one forecast: where a withdrawn
  street's own spelling finds another by its apostrophes, and the withdrawal is on a third that's spelled
  alike. If a plan lists one of the withdrawn houses itself, its default schools under that plan don't
  change. A refused withdrawal changes nothing.
- **Other forecasts, apart from those in 14, can show a right to stay that the child never had.** That
  happens at a withdrawn house that no plan lists itself, under a spelling that kept a withdrawn street's
  promises, and at the same number on a street that's spelled alike and doesn't list it. After 7
  "Parkway" is withdrawn, 7 "Park Way", which never existed, can show one.
- *Proved:* no plan keeps a house that was saved with the withdrawn addition's id.
- *Only tested:* that a house is saved with the right id, finding those that an older version saved
  with none, that a house that was added twice keeps the other addition's plans, which withdrawals are
  refused, and just when a street stops being official.

**13. The list shows who added and who withdrew**
- *Checked on every save:* an addition is never deleted, and never changes except to be withdrawn once.
- *Only tested:* that the names are those of the planners who asked, and that the list shows them.

**14. A withdrawal changes no right to stay at a plan's own address**
- *Proved:* if an adopted plan lists the address itself and the parent spells it as that plan does, a
  pupil holds just the same official promises after a withdrawal as before, in whichever year they ask.
- **That's about the promises that they hold, and not each later year of their forecast.** Until the plan
  that lists the address starts, the child is taken to stay put, and so may be at the school when a
  stay rule starts.
- *Only tested:* the same for previews, projections and another kind of apostrophe, and that a withdrawn
  house doesn't count against the promises of a plan that's adopted afterward.

**15. A child who has to leave a school is told, and truly**
- *Proved:* a forecast shows the year after each one at a school, if the plan then had the child's
  next grade or they have a school later on. By 6, it has a `move` if they leave.
- *Proved:* `grade_goes_elsewhere` is given only if the address sends that grade and the one below it to
  two different schools that year, and `not_listed` only if it has no school for the grade. Under a plan,
  `school_closed` is given only if the plan lacks the school, and `grades_changed` or `finished_school`
  only if the school has no class for the child.
- *Only tested:* that the other three reasons are true, which is given where several are, and that no
  other year without the child's grade is shown.

**16. A grade ends only if it's retired**
- *Proved:* an adopted plan keeps or retires each grade that was official for its years, and for the
  year before if it starts after the current one. Plans that were adopted before that year counted
  stand as they are.
- *Only tested:* that this adds up to the rule, over a series of adoptions and cancellations.

**Checked on every save, but not proved:** only staff change a plan, or make or withdraw an addition,
a house that was saved with its addition's id leaves a plan only if that addition is withdrawn, a change
to a street makes a new revision, no outline contradicts itself, and the quotas hold.

**Also only tested:** which school a child with no promise is given, including by a sibling rule or
before their address is listed, projections, that a preview lays the right plan over the official
ones, and that an adoption, an addition or a withdrawal survives a crash whole or not at all. Reviews,
lookups and forecasts are compared with plain models on generated districts, where schools close or
change their grades, addresses are added, withdrawn and retired, and families repeat or skip grades
and ask again each year. test/largest.py runs the largest plans that the quotas allow, with the most
streets. test/most_houses.py adds and withdraws the most houses. The scripts in slow/ run both with
other shapes, such as the longest streets. The gate doesn't run those. test/most_plans.py withdraws an
addition from the most plans, the last of which lists all but one of its houses itself.
