# School Boundary Announcements

An HTTP service that drafts and publishes school attendance areas. Planners write ranges of house
numbers by side, grade and starting year, with rules for current pupils and their siblings. The
service finds gaps and overlaps, and projects enrollment. Once the board releases a plan, parents
see each child's school for each coming year, and the reason for any move.

## Running it

    stet build
    ADMIN_NAME=root ADMIN_PASSWORD='a long password' tmp/main

It listens on `HOST` and `PORT` (127.0.0.1:8080), and keeps its data in the folder `DATA` (data/).
`HOSTS` lists the names that it answers to when it's deployed.

## An example

This drafts a plan that moves the odd side of Main St from Oak to Elm in 2027, and lets Oak's older
pupils stay and bring their siblings. It then adopts the plan, and asks as a parent.

```sh
api=127.0.0.1:8080
field() { python3 -c "import json, sys; print(json.load(sys.stdin)['$1'])"; }
token=$(curl -s $api/login --json '{"name": "root", "password": "a long password"}' | field token)
staff() { curl -s -H "Authorization: Bearer $token" "$@"; echo; }

k5='"grades": {"first": 0, "last": 5}'
plan=$(staff $api/plans --json '{"title": "Relief for Oak", "first_year": 2026, '"$k5"',
  "schools": [{"id": "oak", "name": "Oak Elementary", '"$k5"', "capacity": 300},
              {"id": "elm", "name": "Elm Elementary", '"$k5"', "capacity": 300}],
  "stay_rules": [{"school": "oak", "grades": {"first": 4, "last": 5}, "start_year": 2027}],
  "sibling_rules": [{"school": "oak", '"$k5"', "start_year": 2027}]}' | field id)
staff -X PUT $api/plans/$plan/streets/Main%20St --json '{"numbers": [1, 2, 3, 4], "ranges": [
  {"from": 1, "to": 99, "side": "both", '"$k5"', "start_year": 2026, "school": "oak"},
  {"from": 1, "to": 99, "side": "odd", '"$k5"', "start_year": 2027, "school": "elm",
   "explanation": "Oak is crowded."}]}'
staff $api/plans/$plan/review

home='"street": "Main St", "number": 3,
  "children": [{"grade": 4, "enrolled": {"school": "oak", "since": 2022}}, {"grade": 2}]'
staff -X PUT $api/samples/guess --json '{"year": 2026, "households": [{'"$home"', "count": 40}]}'
staff "$api/samples/guess/projection?plan=$plan&years=3"

staff $api/plans/$plan/adopt --json '{"revision": 2}'
curl -s $api/official/forecast --json '{"year": 2026, '"$home"'}'
```

The older child finishes at Oak. The younger stays there in 2027 as a sibling, and moves to Elm in
2028, with the reason `sibling_place_ended`.

## How plans work

- **Years and grades.** The year 2027 is 2027-28. Grade 0 is kindergarten, and -1 is the year before.
- **A plan** is a whole map of the district from its `first_year` on, for its `grades` (0 to 12 by
  default). It starts as a draft, which only staff see. The board can release it as a proposal, and
  can adopt a draft or a proposal as final. The newest final plan that has started is official.
- **A range** lasts until one with a later `start_year` takes the same address and grade, which is
  how a change is phased in. Two with the same `start_year` overlap.
- **A stay rule** covers those who are at the school in the year before its `start_year`, and who
  then enter one of its `grades`. They may stay through the school's last grade.
- **A sibling rule** lets a child in its `grades` attend while a sibling has the right to stay there.
- **A review** must be clean before a release. It lists gaps, overlaps, ranges whose school doesn't
  teach their grades, official addresses that are neither listed nor `retired`, and official
  promises that the plan has no room for. Only the first official plan may start in a past year.
- **A child** is described as they are in `year`, which is the current one by default. Give
  `enrolled` if they're at a school, or a promise that has already started is missed. Its optional
  `repeated` lists the years in which they repeated a grade.

NOTES.md has the finer points and the quotas.

## Routes

Staff send the token from `/login` as a bearer token. Each role can do all that those above it can.
An error is `{"error": CODE, "message": …}`. The lists of plans and streets come in pages: pass
`limit`, and a page's `next` as `from`.

| Who | Route | What it does |
|-|-|-|
| Anyone | `GET /official/schools?street=&number=&year=` | An address's default school for each grade |
| | `POST /official/forecast` | Each child's years, for `{street, number, year?, children}` |
| | `GET /plans/:id/schools`, `POST /plans/:id/forecast` | The same, as if that plan were adopted |
| | `GET /plans`, `GET /plans/:id` | Released plans, and for staff also drafts |
| | `GET /plans/:id/streets`, `GET /plans/:id/streets/:street` | A plan's addresses and ranges |
| | `POST /login`, `GET /healthz` | |
| Planner | `POST /plans?streets_from=` | Starts a draft, perhaps with another plan's streets |
| | `PUT`, `DELETE /plans/:id` | Replaces all but its streets, or deletes it |
| | `PUT`, `DELETE /plans/:id/streets/:street` | Saves `{numbers, retired?, ranges}`, or deletes it |
| | `GET /plans/:id/review` | What has to be mended before a release |
| | `GET /samples`; `GET`, `PUT`, `DELETE /samples/:name` | Made-up households |
| | `GET /samples/:name/projection?plan=&years=` | Pupils by school, year and grade |
| | `POST /logout`, `POST /password` | The second takes `{old_password, password}` |
| Board | `POST /plans/:id/propose`, `POST /plans/:id/adopt` | Releases the `{revision}` that the board read |
| | `POST /plans/:id/withdraw` | Withdraws a proposal |
| Admin | `GET`, `POST /staff`; `DELETE /staff/:id` | Accounts, as `{name, password, role}` |

Each year of a forecast has the `school`, the `default_school`, `may_stay_through_grade` if there's
a promise, and a `basis`: `area`, `right_to_stay`, `sibling` or `outside_area`. A `move` has a
`message` for the parent, the planners' `explanation`, and a `reason`: `finished_school`,
`boundary_changed`, `grade_goes_elsewhere`, `school_closed`, `grades_changed`,
`sibling_place_ended` or `outside_area`.

## What's proved, and what isn't

**Proved:**
- If no fault is found in a street, each of its addresses has exactly one range in force for each of
  the plan's grades and years, to a school that teaches that grade. The lookup of a default school
  then always finds one. A street is said to have gaps or overlaps only if it does. The details
  of that report are only tested.
- As a family is followed through the years, a pupil who holds a promise stays at that school through
  its last grade, and adding a later plan takes no promise away. Reading the family, writing the
  reply, and who holds a promise before its rule starts are only tested.
- If a plan is found to break none of an earlier plan's promises, their schools still teach the
  grades that those pupils will be in, unless they repeat one.
- No route changes the official record, except by a board member's adopting a plan, and then only by
  adding to it. That official answers are read from this record alone is only tested.
- Only a board member or an admin changes a plan's status, and a released plan's title, schools and
  rules never change.

**Checked on every save:** a released plan's streets have no faults and never change, what becomes
official is just what was adopted, and it has room for every promise.

**Only tested:** who may call each route, that drafts are hidden, sibling rules, the reasons for
moves, dropped addresses, projections, and that an adoption survives a crash whole or not at all.
Forecasts are also compared with a plain model on generated districts. test/largest.py runs the
largest plans that the quotas allow, which take about a second to adopt and five to project.
