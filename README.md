# Power line outage bookings

Taking a power line out of service pushes its load onto the others, so two harmless pieces of
maintenance can be unsafe together. This HTTP service books that maintenance. Analysts enter a small
grid with a forecast of its daily demand and generation, and planners request dates. For each day the
service works out where the power would flow instead, by the linear ("DC") flow model. It approves the
outage, or says what is wrong and suggests the nearest clear dates.

## The words that it uses

- A **job**, or booking, takes one line out of service for a span of days.
- A **review** judges a grid's jobs afresh. One follows each forecast, security setting, cancellation and
  early finish. It *reconfirms* each job that could still be approved, and *lists* the others.
- A **listed job** has the status `under_review`. It keeps its dates, but may or may not go ahead.
- A day is **safe** if nobody is disconnected and no line is overloaded, whichever of its listed jobs go ahead.
- A **trip** is the sudden loss of one more line. Analysts may *watch* some lines, and the grid then has
  to survive each one's trip on any day that's approved (N-1).

## Booking an outage

    stet build    # writes tmp/main
    tmp/main      # serves http://127.0.0.1:8080, and keeps its data in data/

This session needs curl and GNU date. It enters three lines of 100 MW that carry 150 MW to a town, and
requests two jobs that share a day.

```sh
post() { curl -s "127.0.0.1:8080$1" ${token:+-H "Authorization: Bearer $token"} --json "$2"; echo; }
field() { sed "s/.*\"$1\":\"\([^\"]*\)\".*/\1/"; }
days() { echo "\"first_day\": \"$(date -uI -d "$1 days")\", \"last_day\": \"$(date -uI -d "$2 days")\""; }

token=$(post /join '{"name": "ann", "password": "a long password"}' | field token)
grid=/grids/$(post /grids '{"name": "Valley", "junctions": ["dam", "town"], "lines": [
  {"name": "north",  "from": "dam", "to": "town", "reactance": 10, "limit_mw": 100},
  {"name": "middle", "from": "dam", "to": "town", "reactance": 10, "limit_mw": 100},
  {"name": "south",  "from": "dam", "to": "town", "reactance": 12, "limit_mw": 100}]}' | field id)
post $grid/forecast '{"periods": [{'"$(days 0 30)"',
  "demand_mw": {"town": 150}, "generation_mw": {"dam": 150}}]}'

# Either job is harmless alone. The first is approved, and the second is refused.
post $grid/bookings '{"line": "north", '"$(days 10 12)"', "description": "New insulators"}'
post $grid/bookings '{"line": "middle", '"$(days 12 13)"'}'
```

The last request gets 409, since the south line would have to carry everything on the shared day. It
prints this refusal on one line, with your own dates and id:

```json
{"error": "refused", "message": "The outage can't be approved for those days.",
 "problems": [{"day": "2027-01-20", "reason": "overload", "tripped_line": null,
   "overloaded_lines": [{"line": "south", "flow_mw": 150.000000, "limit_mw": 100.000}],
   "disconnected": [], "conflicts": ["066484307f7500ef95f1b0f9335a220e"]}],
 "conflicting_jobs": [{"id": "066484307f7500ef95f1b0f9335a220e", "line": "north",
   "first_day": "2027-01-18", "last_day": "2027-01-20", "status": "approved"}],
 "clear_earlier": {"first_day": "2027-01-16", "last_day": "2027-01-17"},
 "clear_later": {"first_day": "2027-01-21", "last_day": "2027-01-22"}}
```

There's a problem for each bad day. Its `reason` is `overload`, `disconnection`, `line_booked`,
`no_forecast`, `too_many_under_review` or, if it's none of those, `trip`. Its `conflicts` are the jobs in
the way. They're null if the search for them ran out, and you can then request fewer days to see them.
You can't do that with a listed job's explanation, which has the same fields but takes no dates.

## Routes

Whoever enters a grid is its first analyst, and only its team can see it. Days are in UTC, and a span
includes its `first_day` and `last_day`. Power is in MW and reactance in ohms, each to three places. A
write that's repeated with the same `idempotency-key` header is done once. NOTES.md has the finer rules.

| Route | What it does |
|-|-|
| `POST /join`, `/login` | Takes a `name` and a `password`, and returns a bearer `token` |
| `POST /logout` | Ends just the session that sends it |
| `POST /password` | Takes an `old_password` and a `new_password`, ends all of your sessions, and returns a new `token` |
| `POST /grids` | Enters a grid |
| `GET /grids`, `/grids/:grid` | Lists your grids, or shows one |

The rest are under `/grids/:grid`.

| Route | What it does |
|-|-|
| `GET /team` | Lists the team |
| `PUT`, `DELETE /team/:name` | Lets an analyst give a member the `role` of `analyst` or `planner`, or remove them |
| `POST /forecast` | Lets an analyst replace some days' forecast, and returns the ids that are `reconfirmed` and those `for_review` |
| `GET /forecast/:day` | Shows a day's forecast |
| `GET`, `PUT /security` | Shows the `watched_lines` and the `emergency_percent`, or lets an analyst replace them, which answers as a forecast does |
| `GET /flows/:day`, `/trips/:day` | Shows each line's flow, or each trip, with all of that day's booked lines out |
| `POST /bookings` | Requests an outage, and answers 201 with the booking or 409 with a refusal |
| `GET /bookings`, `/bookings/:id` | Lists the bookings, oldest first, or shows one |
| `DELETE /bookings/:id` | Lets its planner or an analyst cancel it, and returns `reconfirmed`, `for_review` and `unsafe_freed_days` |
| `POST /bookings/:id/finish` | Lets them give it an earlier `last_day`, from yesterday on, and returns those three and the `booking` |
| `GET /review` | Shows the listed `bookings` and the `unsafe_days` |
| `GET /review/:id` | Explains a listed job, and suggests dates that it could be booked on once it's cancelled |
| `POST /review` | Reviews again, as when a job's unsafe days have passed |

`unsafe_days` are the booked days to put right. On each, someone is disconnected, a line is overloaded
or a trip fails if all of its jobs go ahead. A line's return can overload another, so a cancellation or
a finish also names the days like that which it has just given up, as `unsafe_freed_days`.

### Trips

A grid starts with no lines watched. Each watched line that's in service trips in turn, with all of the
day's booked lines out. The others may then carry `emergency_percent` of their limits, which is from 100
to 200. A trip's `result` is the first of these that fits:

| Result | When | Fails |
|-|-|-|
| `at_risk` | It disconnects someone, and also would with none, or just one, of the booked lines out | No |
| `disconnection` | It disconnects someone | Yes |
| `overload` | Any line, watched or not, is over its emergency limit | Yes |
| `ok` | Otherwise | No |

**An approval doesn't say that a customer is `at_risk`.** Only the day's trips show that. An approved day
may also fail a trip if a listed job doesn't go ahead. Cancelling that job reviews the day without it.

### Limits

- A forecast's body may have 8,388,608 bytes, and any other 262,144. A larger one gets 413.
- The name of a grid, a junction or a line has 1 to 60 characters, and can't be blank. A job's
  `description` has up to 500.
- A grid has up to 60 junctions and 120 lines, with powers up to 100,000 MW and reactances from 0.001
  to 1,000 ohms. Forecasts and jobs reach 730 days ahead.
- A member may enter 100 grids. Each may have 2,000 jobs that haven't ended, and a team of 1,000.
- Grids and bookings come in pages of 100, and `?limit=` gives 1 to 500 bookings. Pass a reply's `next`
  as `?from=` until it's null.
- Nothing is approved on a day with more than six listed jobs.

## For an operator

`HOST`, `PORT` and `DATA` set the address and the data's folder. Run it on a trusted network, since
anyone may sign up. **Any member can fill the store,** because no route removes a grid or a forecast, and
every team's new bookings then get 507.

**The clock.** If it's set back to an earlier day, a job may stay approved on an unsafe day that has come
back. That grid's requests for outages then get 500, until its team sends `POST /grids/:grid/review`.

**Upgrades.** An early version allowed three listed jobs a day. The first start on its data reviews every
grid before it serves any. Go back to that version only from a backup. **Nothing stops it from starting on
later data,** where it fails requests and lists jobs needlessly, unless a security setting has been saved.

**Times.** These are the slowest that slow/most_work.stet measured on four cores, at the largest sizes with
every line watched. A busy machine can take half as long again. Writes wait for each other, and a
request has 30 s, so several of these at once can run out of time.

| Setting | Approval | Forecast | Finish or cancellation | Refusal | `GET /review` | `GET /review/:id` |
|-|-|-|-|-|-|-|
| 4 s | 6 s | 7 s | 8 s | 9 s | 2 s | 9 s |

## What is proved, and what is only tested

**This is checked on every call.** Power balances at every junction to within **0.0001 MW**. The solver
isn't proved, so each of its answers goes through a check that is, and a request fails rather than use a
bad one. The store also refuses any change that alters a grid or leaves an approved job unsafe.

**These are proved of every route:**
- Each remaining day of each approved job stays safe and free of failing trips. That starts from an
  empty store or a review, and supposes that the clock isn't set back to an earlier day.
- A grid's lines, forecast and jobs are read only for its team. The check that admits the team refuses
  anyone else in the same way whether or not the grid exists.
- Only its analysts change a grid's forecast, security setting and team, and nobody changes their own role.
- Only its team books a job, and only its planner or an analyst cancels or shortens one. Only the team,
  or an upgrade, changes a status.
- Nothing in a job changes but its status and its last day. That day never moves later, or to before
  its first day, or to before yesterday.

**These are proved of the steps that routes are made of:**
- Power divides among the lines in service as the model says, and each trip's result follows the table above.
- A job is saved just when each of its days has room. A day lacks room only if it has no forecast, has a
  job on that line or too many listed jobs, wouldn't be safe or would fail a trip.
- A review reconfirms or lists each job that hasn't ended, exactly once, and saves nothing but statuses.
  It lists a job only if one of its remaining days would lack room for it, given the others that are
  listed. If every booked day has a forecast and none needs putting right, it lists none.
- `unsafe_days` and `unsafe_freed_days` have just the days described above, from today on and in order.
- An explanation has a problem for just the days that lack room. Its suggested dates have room, and no
  nearer ones do. For a listed job, problems go by the other jobs as they stand, and dates by a review
  without it.
- Saving a forecast replaces just its own days. A finish never changes which lines were out before today.
- The number of flow solutions that a refusal's explanation takes has a limit, however many jobs are booked.

The proofs allow either verdict on a line that's within the tolerance of its limit. They take the server
library's word for its tables and for who is signed in. They say nothing of a request that panics or runs
out of time, which saves nothing.

**These are only tested:**
- Each route reads its request rightly, takes the right steps and answers with their results. That includes
  today's date, who is saved as a job's planner, which error is sent, and the review that approves a
  listed job again.
- An explanation names the right reason, lines, junctions and jobs, and a day's flows and trips are shown
  with the right lines out.
- A listed job can be booked on its suggested dates once it's cancelled.
- The solver finds an answer, and a line exactly at its limit isn't overloaded.
- No other part of a reply tells an outsider of a grid or its team.
- The store's own check looks at every grid that has changed, and an upgrade reviews them all.
- Passwords, sessions and the limits work as described here.

The tests compare the server with a plain model that solves drawn grids in exact fractions. They also try
racing requests, crashes, disk faults and the largest sizes. To check it all, run `stet prove` and
`stet test --scripts`.
