# School Boundary Announcements

This HTTP service is for a school district that's redrawing which addresses attend which schools.
Planners draft a plan as ranges of house numbers, with rules for current pupils and their siblings.
The service finds its gaps and overlaps, and projects enrollment from made-up households. Once the
board releases the plan, parents see each child's school for each coming year, and the reason for any
move. Between plans, planners can add new houses, and withdraw an addition that was a mistake.

## Running it

    stet build
    ADMIN_NAME=root ADMIN_PASSWORD='a long password' tmp/main

It listens on `HOST` and `PORT` (127.0.0.1:8080), and keeps its data in the folder `DATA` (data/).
`HOSTS` lists the names that it answers to when it's deployed.

Run this example in another terminal, while the server has no data yet. It drafts a plan that moves the
odd side of Main St from Oak to Elm in 2027, and lets Oak's older pupils stay and bring their siblings.
It then reviews and adopts the plan, and asks as a parent of two.

```sh
api=127.0.0.1:8080
field() { python3 -c "import json, sys; print(json.load(sys.stdin)['$1'])"; }
token=$(curl -s $api/login --json '{"name": "root", "password": "a long password"}' | field token)
staff() { curl -s -H "Authorization: Bearer $token" "$@"; }

k5='"grades": {"first": 0, "last": 5}'
plan=$(staff $api/plans --json '{"title": "Relief for Oak", "first_year": 2026, '"$k5"',
  "schools": [{"id": "oak", "name": "Oak Elementary", '"$k5"', "capacity": 300},
              {"id": "elm", "name": "Elm Elementary", '"$k5"', "capacity": 300}],
  "stay_rules": [{"school": "oak", "grades": {"first": 4, "last": 5}, "start_year": 2027}],
  "sibling_rules": [{"school": "oak", '"$k5"', "start_year": 2027}]}' | field id)
revision=$(staff -X PUT $api/plans/$plan/streets/Main%20St --json '{"numbers": [1, 2, 3, 4], "ranges": [
  {"from": 1, "to": 99, "side": "both", '"$k5"', "start_year": 2026, "school": "oak"},
  {"from": 1, "to": 99, "side": "odd", '"$k5"', "start_year": 2027, "school": "elm",
   "explanation": "Oak is crowded."}]}' | field revision)
staff $api/plans/$plan/review | field is_ready
staff $api/plans/$plan/adopt --json '{"revision": '$revision'}' | field status

curl -s $api/official/forecast --json '{"street": "Main St", "number": 3, "year": 2026,
  "children": [{"grade": 4, "enrolled": {"school": "oak", "since": 2022}}, {"grade": 2}]}' |
python3 -c "import json, sys
for child in json.load(sys.stdin)['children']:
    print(', '.join('{year} {school} ({basis})'.format(**year) for year in child['years']))"
```

It prints these lines. The older child finishes at Oak, and the younger stays there until they do.

```text
True
final
2026 oak (area), 2027 oak (right_to_stay)
2026 oak (area), 2027 oak (sibling), 2028 elm (area), 2029 elm (area)
```

## How it works

- **A year** is named for when it starts, so 2027 is 2027-28. Grade 0 is kindergarten.
- **A plan** is a whole map of the district from its `first_year` on. It starts as a draft, which only
  staff see. Once its review is clean, the board can release it as a proposal or adopt it as final. The
  newest adopted plan that has started is official.
- **A range** sends house numbers and grades to their *default school*, until a range with a later
  `start_year` takes them. That's how a change is phased in.
- **A stay rule** is a promise to those who are at the school in the year before its `start_year`, and
  who then enter one of its `grades`. They have the *right to stay* through the school's last grade.
- **A sibling rule** lets a child in its `grades` attend while a sibling has the right to stay there.
- **A child** is described as they are in `year`, which is the current one by default. Their `enrolled`
  can list the years in which they `repeated` or `skipped` a grade.
- **An added house** joins the current plan and those that follow it, without the board. Where no range
  covers it, it goes where the neighbor that the planner named does. Withdrawing the addition takes it
  out again, but a family there keeps any right to stay.

NOTES.md has the rules that must always hold, and the finer points of these.

## Routes

Staff send the token from `/login` as a bearer token. Each role can do all that those above it can.
An error is `{"error": CODE, "message": …}`. The lists of plans, streets and additions come in pages:
pass `limit`, and a page's `next` as `from`. In a path, a slash in a street's name is written as it
is, as in `streets/24%201/2%20Rd`, and one in a sample's name as `%2F`.

| Who | Route | What it does |
|-|-|-|
| Anyone | `GET /official/schools?street=&number=&year=` | An address's default school for each grade |
| | `POST /official/forecast` | Each child's years, for `{street, number, year?, children}` |
| | `GET /plans/:id/schools`, `POST /plans/:id/forecast` | The same, as if that plan were adopted |
| | `GET /plans`, `GET /plans/:id` | Released plans, and for staff also drafts |
| | `GET /plans/:id/streets`, `GET /plans/:id/streets/:street` | A plan's addresses and ranges |
| | `POST /login`, `GET /healthz` | |
| Planner | `POST /plans?streets_from=` | Starts a draft, perhaps with another plan's streets |
| | `PUT`, `DELETE /plans/:id` | Replaces all but its streets, or deletes it |
| | `PUT`, `DELETE /plans/:id/streets/:street` | Saves `{numbers, retired?, ranges}`, or deletes it |
| | `GET /plans/:id/review` | What has to be mended before a release |
| | `POST /additions` | Adds `{street, numbers, neighbor: {street, number}}`, and gives it an `id`, `added_at` and `added_by` |
| | `POST /additions/:id/withdraw` | Withdraws one, and gives it `withdrawn_at` and `withdrawn_by` |
| | `GET /additions` | The additions, newest first |
| | `GET /samples`; `GET`, `PUT`, `DELETE /samples/:name` | Made-up households, as `{year, households}`. Each has `{street, number, children, count?}` |
| | `GET /samples/:name/projection?plan=&years=` | Pupils by school, year and grade |
| | `POST /logout`, `POST /password` | The second takes `{old_password, password}` |
| Board | `POST /plans/:id/propose`, `POST /plans/:id/adopt` | Releases the `{revision}` that the board read |
| | `POST /plans/:id/withdraw` | Withdraws a proposal |
| Admin | `GET`, `POST /staff`; `DELETE /staff/:id` | Accounts, as `{name, password, role}` |

Each year of a forecast has the `school`, the `default_school`, `may_stay_through_grade` if there's
a promise, and a `basis`: `area`, `right_to_stay`, `sibling`, `outside_area` or `not_yet_listed`. A
`move` has a `message` for the parent, the planners' `explanation`, and a `reason`:
`finished_school`, `boundary_changed`, `grade_goes_elsewhere`, `school_closed`, `grades_changed`,
`not_listed`, `sibling_place_ended` or `outside_area`. A year has a `warning` if its school has no
class for the child.

## Limits

**What a parent could meet**
- A forecast trusts what the parent says, so it isn't proof of enrollment. If they leave out `enrolled`,
  it misses a promise that has already started.
- A child is shown at their `enrolled` school for the first year asked about, even in July, when they may
  be about to leave it. A school that no plan has gets 400 `unknown_school`, even if the district's first
  plan is what closes it.
- A family that moves into what was another school's area before a stay rule starts gives its promise up.
- A pupil who repeats or skips a grade keeps their promise, but their school may close or drop their
  grade. They're then shown that school, with a warning. The same can happen in a year that had no plan
  when the promise was made.
- A loose spelling gets 404 once two streets fit it, and the parent then has to use the planners' own.
- Until a coming plan lists their address, a child is taken to stay put, even after a withdrawal. So the
  forecast can show a right to stay from a later year, where the withdrawn house would have moved them
  before the rule started.

**Where a withdrawal can show a right to stay that a child never had**
- A withdrawn house that no plan lists itself no longer counts against any promise.
- A withdrawn street's spelling keeps its promises even once it means another street, and so does a
  looser spelling. If "OBrien St" is withdrawn in favor of "O'Brien St", both "OBrien St" and "O Brien
  St" can show a right to stay that the plan's spelling doesn't.
- After 7 "Parkway" is withdrawn, 7 "Park Way" can show a right to stay, though it never existed.
- A proposal may add a street that differs from an official one only in its kind of apostrophe. A third
  kind can then show a right to stay at a withdrawn house in the preview, and get 404 after adoption.

**What a planner could meet**
- An adopted promise can't be undone, even by cancelling its plan. While it lasts, its school can't
  close, change its last grade, or drop a grade that its pupils still need. Two promises that need
  different last grades can block every plan that would start before the first of them runs out.
- An addition can't be edited or deleted. A withdrawal takes all of its houses, and can't be undone.
- If a proposal cancels a plan that retires an added house, but isn't adopted until that plan has started,
  the house stays retired, though the preview had a school for it.
- Paths, samples and additions need the planners' spelling of a street. A sample's misspelled street is
  taken as unlisted, so its children may be counted as `staying`. House numbers are whole, so 12A is 12.
- A review stops looking at streets once it has found 1,000 faults, and says so. That of a plan that's
  already adopted can show false faults, such as that it cancels itself.
- There can be 500 plans, and a released one counts for good. Each can have 10,000 streets, 250,000
  addresses, 50,000 ranges, 500 schools and 1,000 rules of each kind. A street can have 5,000 addresses
  and 200 ranges.
- There can be 20 samples of 100,000 children each. A household or a forecast has at most 12 children,
  and a projection at most 16 years.
- An addition has 1 to 500 houses on one street. No more than 50,000 addresses can ever be added, counting
  those that have since been withdrawn, or listed or retired by a plan.

**Time and memory near those quotas**
- The largest plan takes up to 5 s to adopt, and 5 to 16 s to project for the largest sample.
- Projections at added houses slow down with each adopted plan. With 100,000 children at such houses on
  the longest street, one took 3 s under one plan and 51 s under 21. A projection gets 504 after two
  minutes.
- Forecasts and projections read every stay rule that was ever adopted. The largest sample takes about 2 s
  for each 1,000. At 400,000, which the quotas allow, a large family's forecast takes 2 s.
- With a plan for every year to 2200, adding 500 houses takes about 0.3 s, and 50,000 take about 250 MB.
  Withdrawing 500 that have joined all 500 plans takes about 2.5 s, and other changes wait for it.
- Each copy of the largest plan takes about 37 MB of memory, so 500 take about 18 GB.

## What's proved, and what's only tested

`stet prove` checks the proofs. They're about calls that return, and they trust the store and the HTTP
and JSON libraries. Those about saved data follow every route from an empty store, so data from an older
version rests on the checks that were made as it was saved.

**Every address has one school.** It's proved that a released plan gives each of its addresses exactly
one school for each grade and year, which teaches that grade. So does an official plan for each added
house that has joined it, and never against one of its ranges. Official lookups and forecasts give that
default school. It's only tested which plans a house joins, which neighbor it follows, which additions
are refused, and that no address is dropped unless it's retired.

**A promise is kept.** It's proved that a forecast shows each promise that a child holds, and has them
at that school through its last grade. A parent who asks again later is still told so, whatever has been
adopted, added or withdrawn, and whatever grades the child has repeated or skipped. For that, the child
has to be still at the school, and either at a brand-new address or at the same one, spelled the same
way. The proof leaves out a first forecast that starts before the year in which one of the official
plans was announced, and doesn't say that the second is always answered. An adopted plan is also proved
to keep the promised pupils' classes, apart from the limits above. It's only tested that the proofs'
idea of who holds a promise is the one described here and in NOTES.md.

**A proposal never changes an official answer.** It's proved that only an adoption, an addition or a
withdrawal changes the official record, and that an adoption adds a true copy of its plan. The two
official handlers are proved to read nothing else that's saved. It's only tested that the `/official`
paths lead to them.

**Only the board releases a plan, and drafts are hidden.** It's proved that only a board member or an
admin changes a plan's status, and that a released plan's contents never change. No draft changes a
public reply about a plan, a street, an address or a forecast, and the public lists show only what's
released. Signing in, who may call each route, and that the lists' pages don't hint at a draft are only
tested. Nothing checks whether a reply's timing does.

**A child who has to move is told why.** It's proved that a forecast has a `move` just where the child
leaves a school, and that it shows that year if the plan had their next grade or they have a school
later. The reasons `grade_goes_elsewhere`, `not_listed` and `school_closed` are proved true of that
year's plan. Of `finished_school` and `grades_changed`, it's proved that the school has no class for the
child. The other three reasons are only tested, as is which one is given where several are true.

**No plan or grade ends unnoticed.** It's proved that a plan can't be adopted without naming each coming
plan that it cancels, or without keeping or retiring each grade of the plans that it replaces. It's only
tested that no grade is then lost over a series of adoptions and cancellations.

**Adding or withdrawing a house harms no other address.** It's proved that an addition changes no
official answer for any other address, and that a withdrawal changes none for any other listed one. That
leaves out a forecast by a withdrawn street's spelling, where its apostrophes find a second street and
the withdrawal is on a third that's spelled alike. If an adopted plan lists the withdrawn address
itself, its default schools under that plan don't change, and a parent who spells it as the plan does
holds just the same official promises. A refused addition or withdrawal changes nothing. Just which
plans a withdrawn house leaves, and when its street stops being official, are only tested.

**Some rules are checked on every save, but not proved.** Only staff change a plan or an addition, an
addition only changes by being withdrawn once, and a change to a street makes a new revision. No outline
contradicts itself, and the quotas hold.

**The rest is only tested.** That includes matching a street's spelling, which school year it is, the
details of a review, previews, projections, and where a child with no promise goes, as by a sibling
rule. The tests also check that the order of children makes no difference, that the list of additions
names the right planners, and that a change survives a crash whole or not at all. `stet test` compares
reviews, lookups and forecasts with plain models on generated districts. With `--scripts`, it also runs
the largest inputs through the built server, and the scripts in slow/ try other shapes of those.

## Finding your way in src/

| To read about | Start with |
|-|-|
| The routes | main.stet, which names each file of them |
| What's saved, and the rules for changing it | state.stet and rules.stet |
| Adoptions, additions and withdrawals | official.stet, and its parts in official/ |
| What a parent is told | answers.stet, then forecasts.stet, placement.stet and promises.stet |
| What keeps a plan from release | review.stet |
| The longer proofs | proofs/ and privacy.stet |
| The tests' shared helpers | examples.tests and scenes.tests |
