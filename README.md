# Power line outage bookings

An HTTP service that books maintenance on transmission lines. Analysts enter a small grid and its
daily demand and generation, and planners request dates. For each day the service works out where
the power would flow instead, by the linear ("DC") flow model. It approves the outage, or answers
with the overloaded lines, the conflicting jobs and the nearest clear dates. A grid can also refuse
work that would leave it one trip from failing (N-1).

## Running it

    stet build    # writes tmp/main
    tmp/main      # serves http://127.0.0.1:8080, and keeps its data in data/

`HOST`, `PORT` and `DATA` change those. The service is meant for a trusted network, since anyone may
sign up, and an analyst may add any member to a team.

If the clock is set back to an earlier day, a grid may need a review. Until one of its team sends
`POST /grids/:grid/review`, a booking may stay approved on an unsafe day that has come back, and the
grid's requests for outages then get 500.

This session, which needs curl and GNU date, enters three lines of 100 MW that carry 150 MW to a town:

```sh
post() { curl -s "127.0.0.1:8080$1" ${token:+-H "Authorization: Bearer $token"} --json "$2"; echo; }
field() { sed "s/.*\"$1\":\"\([^\"]*\)\".*/\1/"; }
days() { echo "\"first_day\": \"$(date -uI -d "$1 days")\", \"last_day\": \"$(date -uI -d "$2 days")\""; }

token=$(post /join '{"name": "ann", "password": "a long password"}' | field token)
grid=/grids/$(post /grids '{"name": "Valley", "junctions": ["dam", "town"], "lines": [
  {"name": "north",  "from": "dam", "to": "town", "reactance": 10, "limit_mw": 100},
  {"name": "middle", "from": "dam", "to": "town", "reactance": 10, "limit_mw": 100},
  {"name": "south",  "from": "dam", "to": "town", "reactance": 12, "limit_mw": 100}]}' | field id)
post $grid/forecast '{"periods": [{'"$(days 0 30)"',
  "demand_mw": {"town": 150}, "generation_mw": {"dam": 150}}]}'

# Either job is harmless alone. The first is approved, and the second would overload the south line.
post $grid/bookings '{"line": "north", '"$(days 10 12)"', "description": "New insulators"}'
post $grid/bookings '{"line": "middle", '"$(days 12 13)"'}'

# A cold snap puts the first job under review.
post $grid/forecast '{"periods": [{'"$(days 11 11)"',
  "demand_mw": {"town": 190}, "generation_mw": {"dam": 190}}]}'
```

## Routes

Anyone may sign up. Whoever enters a grid is its first analyst, and only its team can see it. Days
are in UTC, and a span includes its `first_day` and `last_day`. Power is in MW and reactance in ohms,
each to three places. A write that's repeated with the same `idempotency-key` header is done once.

| Route | What it does |
|-|-|
| `POST /join`, `/login`, `/logout` | The first two take `name` and `password`, and return a bearer `token` |
| `POST /password` | Takes your `old_password` and a `new_password`, answers as a login does, and ends all of your earlier sessions. A wrong old one gets 403, and a new one that signing up would refuse gets 400 |
| `POST /grids` | Enters a grid |
| `GET /grids`, `/grids/:grid` | Lists your grids, or shows one |
| `GET /grids/:grid/team` | Lists its team |
| `PUT`, `DELETE /grids/:grid/team/:name` | For analysts. Gives a member the `role` of `analyst` or `planner`, or removes them |
| `POST /grids/:grid/forecast` | For analysts. Replaces the forecast of some days, and returns the ids of the bookings that are `reconfirmed` and of those `for_review` |
| `GET /grids/:grid/forecast/:day` | Shows a day's forecast |
| `PUT /grids/:grid/security` | For analysts. Replaces the `watched_lines` and the `emergency_percent`, and answers as a forecast does |
| `GET /grids/:grid/security` | Shows those two |
| `GET /grids/:grid/trips/:day` | Shows the `trips` of any day that has a forecast, each with its `line`, `result`, `overloaded_lines` and `disconnected` |
| `GET /grids/:grid/flows/:day` | Shows each line's flow, with all of that day's booked lines out |
| `POST /grids/:grid/bookings` | Requests an outage. It's 201 with the booking, or 409 with an explanation |
| `GET /grids/:grid/bookings`, `/bookings/:id` | Lists the bookings, or shows one. Its `status` is `approved` or `under_review` |
| `DELETE /grids/:grid/bookings/:id` | For its planner or an analyst. Cancels it, reviews the others, and returns `reconfirmed`, `for_review` and `unsafe_freed_days` |
| `POST /grids/:grid/bookings/:id/finish` | For its planner or an analyst. Takes a new `last_day`, frees the days after it, and returns those three beside the `booking` as it now stands |
| `GET /grids/:grid/review`, `/review/:id` | Lists the `bookings` under review and the `unsafe_days`, or explains one booking |
| `POST /grids/:grid/review` | Reviews again, as when a booking's unsafe days have passed |

The lists of grids and bookings come in pages: pass a reply's `next` as `?from=`.

A job can finish early whatever its status, and whether or not it has begun. That's the only way that
its dates change. The new `last_day` gets 400 if it's before the first day, before yesterday or after
the present last day, and a booking that has already ended gets 409 `ended`. The grid is then reviewed,
which may approve a listed job, or list one that needed the line to stay out. A job whose new last day
is yesterday has ended, and keeps its status.

`unsafe_days` are the dates to put right, earliest first: those from today on that have a booking,
and on which someone is disconnected or a line is overloaded with all of their booked lines out, or a
trip fails.

`unsafe_freed_days` are the dates that a finish or a cancellation has just given up, from today on, and
that are unsafe in that way with the lines that are still booked out. They're earliest first. It doesn't
matter whether a day has any booking left, or was unsafe before, and the change still goes ahead.

An explanation has:
- `problems`, one for each bad day. Its `reason` is `overload`, `disconnection`, `line_booked`,
  `no_forecast`, `too_many_under_review` or, if it's none of those, `trip`. It lists the
  `overloaded_lines` with their flows, the `disconnected` junctions, and the ids of that day's
  `conflicts`. Those are null if the search for them ran out, which comes sooner with more jobs and
  more watched lines. Ask for fewer days to see them. For a `trip`, `tripped_line` is the first that
  fails, and the lines and junctions are that trip's, with emergency limits. Otherwise it's null.
- `conflicting_jobs`, which has each of those bookings once.
- `clear_earlier` and `clear_later`, the nearest clear dates of the same length, or null.

A day's `conflicts` always have any job on the requested line. Where other lines' jobs are in the way,
and taking away just one of them would clear the day, only the newest such is named. There are two
limits. Where no one job is enough, those named needn't be the fewest or the newest. And conflicts go by
the other jobs' present statuses, which a cancellation may change.

A listed job's explanation is about its remaining days. Its suggestions are the nearest dates that would
be approved if it were cancelled and nothing else was done. That reviews the other jobs, while its
`problems` and `conflicting_jobs` describe them as they stand, so a suggestion may include a day that
has a problem. Asking changes no status.

A day's trips are studied with all of its booked lines out, including those under review and any that's
being requested. Each watched line that's still in service trips in turn, and nothing is redispatched.
A line may then carry `emergency_percent` of its limit, from 100 to 200, rounded down to three places.
A grid starts with no lines watched, and 100. Nothing is approved or reconfirmed on a day with a
failing trip. A trip's `result` is the first of these that fits:

| Result | When | Fails |
|-|-|-|
| `at_risk` | It disconnects someone, and also would with none, or just one, of the booked lines out | No |
| `disconnection` | It disconnects someone | Yes |
| `overload` | Any line, watched or not, is over its emergency limit | Yes |
| `ok` | Otherwise | No |

**Trips aren't studied in the other mixtures of listed jobs.** So if a listed job doesn't go ahead, an
approved day may not survive a trip. Cancelling that job reviews the day without it.

A grid has up to 60 junctions and 120 lines, with powers up to 100,000 MW and reactances from 0.001
to 1,000 ohms. Forecasts and bookings reach 730 days ahead. A member may enter 100 grids, and each
may have 2,000 bookings that haven't ended and a team of 1,000. NOTES.md has the finer rules.

A day is judged in every mixture of up to six jobs under review, and one with more has no room. That
limit spreads where eight jobs always overlap, since the jobs that are listed crowd their other days.
One unsafe day then lists them all, until it's put right, or has passed and there's a review.

At the largest sizes, with every line watched and six listed jobs on every day, the slowest change that
was measured took **10.1 s**. It was a cancellation with eight jobs a day, which leaves nearly every
line to trip, and other writes wait for it. Finishing a job takes as long as cancelling it. The slowest
two-year refusal took 9.3 s, or 5.7 to 7.1 s with 62 jobs a day. The slowest explanation of a listed job,
which includes a review, took **9.6 to 11.5 s**, and no write waits for it. With no line watched, the
slowest requests took 5 to 6 s. slow/most_work.stet times them, and a busy machine can take half as long
again. A request has 30 s, so several of the slowest at once can still run out of time.

The first start on data from when a day allowed three listed jobs reviews every grid before it serves
any, which may list bookings that were approved, and reconfirms those that only that limit listed.
Going back to that version then takes a backup. Later data needs no review, but a version from before
there were trips won't start once a security setting has been saved.

## How sure it is

A day is *safe* if nobody is disconnected and no line is overloaded, whichever of its jobs under
review go ahead. That's at the ordinary limits, and before any trip. A *listed* job is one that's under
review, and a grid's *calendar* is its setting, with its forecast and bookings from today on.

**Checked on every call.** Power balances at every junction to within **0.0001 MW**. The solver uses
floating point and isn't proved, so each answer is checked in whole watts, and a request fails
rather than use one that's out. The store also works the flows out again before it saves any change to
a forecast, a setting or a booking. It refuses one that leaves an approved outage unsafe or with a
failing trip, or that alters a grid.

**Proved of every route:**
- Each remaining day of each approved booking stays safe and free of failing trips. That starts from an
  empty store or a review, and supposes that the clock isn't set back to an earlier day.
- A grid's lines, forecast and bookings are read only for its team. The check that admits the team
  refuses anyone else in the same way whether or not the grid exists.
- Only its team makes a grid's bookings, and only its planner or an analyst cancels or shortens one.
- Nothing in a booking changes but its last day and its status. Only the team, or the review after an
  upgrade, changes a status.
- A booking's last day never moves later, or to before its first day, or to before yesterday.
- Only its analysts change a grid's forecast, its security setting and its team, and nobody changes
  their own role.

The next two lists are about the steps that routes are made of. That a route takes the right steps, and
answers with their results, is only tested.

**Proved about reading and saving:**
- Reading a grid's calendar gives its setting, each day's forecast from today on, and each booking
  that hasn't ended, once and as it's saved.
- If the store's own check passes a grid, each remaining day of its approved bookings is safe and free
  of failing trips.
- A review either reconfirms or lists each booking that hasn't ended, exactly once. It saves those
  statuses, and changes nothing else.
- A booking is saved just when the calendar has room on each of its days, and saving it changes no
  other. Saving a forecast replaces the days that it's given, and no others.
- A new last day is accepted if it's one of the booking's days, and is yesterday or later.
- Finishing a job saves that day, and never changes which lines were out before today. It changes
  nothing else but the statuses of the grid's bookings that still haven't ended, and reports each of
  those exactly once, by its saved status.

**Proved about decisions and explanations:**
- The check of the balance is right. A line that's out carries nothing, and power divides among the
  others as the linear flow model says.
- Given the lines that are out, a study has a trip for each watched line in service, in the grid's
  order, and its result is as in the table above.
- A day has no room only if it has no forecast, already has a job on that line, has too many jobs
  under review, wouldn't be safe or would fail a trip.
- A review lists a booking only if, were it alone approved again, one of its remaining days would have
  no forecast, have too many other listed jobs, not be safe or fail a trip. Those other jobs may be
  listed for the same reason, so this allows the spreading that's described above. A booking whose
  problem later goes away stays listed until the next review.
- A review lists every booking that has a remaining day which isn't safe, or fails a trip, with all of
  its booked lines out. If every booked day has a forecast and none is like that, it reconfirms them all.
- `unsafe_days` has just the booked days, from today on, that have a forecast and are unsafe or fail a
  trip with all of their booked lines out. They're in order, each once.
- `unsafe_freed_days` has just the days like that, booked or not, which the job had and no longer has.
  They're in order, each once.
- An explanation has a problem for just the days that have no room. The dates that it suggests have
  room, and no nearer ones between today and 730 days on do. A listed job's problems are those of the
  calendar without it, and its dates are those of that calendar after a review.
- However many jobs are booked, explaining a refusal examines at most 64 mixtures of jobs and one trip for each
  watched line, on each day that's asked for or could be suggested, and 100,000 more to find conflicts.
  That doesn't count the work of telling whether a trip is `at_risk`, which solves no flows.

What's proved about flows is proved only to the tolerance above. So the proofs allow either verdict on a
line that's at its limit, or so near it that the tolerance could tip it. They take the server library's
word for its tables, and for who is signed in. They say nothing of a request that panics or runs out of
time, which saves nothing.

**Only tested:**
- Turning requests into grids, forecasts and bookings, and results into replies. That includes working
  out today's date, and saving whoever made a booking as its planner.
- That a forecast, a setting, a cancellation or a finish is followed by a review even when no booking
  has become unsafe. It's that review which approves a listed job again.
- Which refusal a finish gets, that a refused one saves nothing, and that a booking which has ended
  can't be cancelled.
- That a cancellation saves the very statuses which a listed job's suggestions supposed, so that the job
  can then be booked on them. Also how much work its explanation takes.
- That changing a password takes the old one, ends every earlier session, and refuses what signing up does.
- Which lines are taken to be out when a day's flows or its study are shown.
- Which reason, lines, junctions and jobs an explanation gives, that each job it names is needed, and that
  it names the newest where one is enough. Also which failing trip it names, and the lines and junctions
  that a study lists.
- That the solver finds an answer, and that flows are right to the watt.
- That a line which is exactly at its limit isn't overloaded, and that `unsafe_days` and a review agree
  about one that's within the tolerance of it.
- That a review with nothing changed lists no approved booking.
- Which grids the store's own check looks at, and that an upgrade reviews them all.
- That an outsider can't see who is on a grid's team, or learn of the grid from any other part of a reply.
- The limits, such as six listed jobs a day and 730 days ahead.
- Trying a request again when its conflict is cancelled before it's explained.

The server, and busy calendars by themselves, are compared with a plain model that solves drawn
meshes in exact fractions. The server is also tried with racing requests, crashes, disk faults and
its largest sizes.
