# Notes

## Rules that must always hold
1. On its remaining days, an approved outage never disconnects a customer or overloads a line in the
   model, whichever of the listed jobs go ahead. No trip fails on those days either.
2. Power balances at every junction to within 0.0001 MW, and divides by the lines' reactances.
3. After a forecast or a security setting changes, each booking that hasn't ended is either reconfirmed
   or listed exactly once for review.
4. A review lists a booking only if one of its remaining days couldn't be approved. Every booking that
   covers a date in `unsafe_days` is listed, and if there's no such date, a review reconfirms them all.
5. The dates that an explanation suggests are clear, and no nearer ones are. If nothing else changes, a
   listed job can be cancelled and booked on either of its suggestions.
6. Only a grid's team can see it or change it, apart from the review at the first start after an
   upgrade. Only its analysts change its forecast or its security setting, and only a booking's planner
   or an analyst finishes or cancels it.
7. Nothing in a booking changes but its status, and its last day when it's finished early. It never
   gains a day, and finishing it never changes which lines were out on a day before today.
8. A refused request changes nothing.
9. A finish or a cancellation names just the unsafe days that it hands back.
10. Changing a password takes the old one, and ends every earlier session.

## Other rules

### Grids, forecasts and flows
- A grid has to be in one piece, and can't be changed. To correct one, enter another.
- Names of junctions and lines are matched exactly. Two lines may join the same junctions.
- A junction that a forecast's period leaves out has 0. One request's periods mustn't overlap.
- A forecast whose generation doesn't equal its demand is refused. Nothing is redispatched, even after a trip.
- A flow is positive from a line's `from` to its `to`. It's rounded to the watt before it's compared
  with the limit.
- A junction with demand or generation on a day has to stay connected. One with neither may be cut off, by
  a job or by a trip. `disconnected` lists those in use that aren't on the island with the most generation.
- A past day's flows and trips have the lines out that were booked for it, and go by the present setting.

### Requests and trips
- Today can be forecast and booked, but no earlier day can.
- A line has one job at a time. A new booking never changes another's status.
- An outage is refused if a line would be overloaded, before or after a trip, even one that would be
  without any job.
- `emergency_percent` starts at 100, and an emergency limit is rounded down to three places.
- A trip is `at_risk` even if it disconnects more junctions with all of the booked lines out than with
  one. Its flows aren't worked out. Where listed jobs already disconnect someone, every trip counts as
  disconnecting them.

### Explanations
- A day's problem is what happens if all of its bookings go ahead. If that's safe, it's what happens if
  some listed jobs don't, so a line that's booked can be named as overloaded.
- For a `trip`, `tripped_line` is the first in the grid's order that fails, and the lines and junctions
  are that trip's, with emergency limits.
- A day's conflicts always have any job on the requested line. For an outage that's unsafe or fails a trip
  even alone, they have no job on another line, even if taking one away would clear the day.
- Otherwise they're jobs without which the day would be clear, and it wouldn't be if any one of them stayed.
  If taking away one other line's job is enough, it's the newest such. If not, they needn't be the fewest
  or the newest. They go by the jobs' present statuses, which a cancellation may change.
- Conflicts are searched for from the first bad day on, in up to 100,000 outcomes for one explanation.
  Each set of jobs that's tried counts one for each mixture of its listed jobs and, if those are safe, one
  for each trip. `conflicting_jobs` has each job that was found, once.
- A listed job's explanation is about its remaining days, and its suggestions may include a day that has a
  problem. Asking for it, or for `unsafe_days`, changes no status.
- A suggestion has the same length as the job, or is null. Its dates aren't held.

### Reviews
- A review covers only the days from today on. Both jobs of an unsafe pair are listed.
- A job whose problem goes away, as when its day passes or a new booking makes it safe, stays listed until
  the next review.
- A day with seven or more listed jobs has its other jobs listed too, though it might be safe. So where eight
  jobs always overlap, one unsafe day lists them all, until it's put right, or has passed and there's a review.
- A day isn't in `unsafe_days` merely for being crowded, or for being unsafe only if some listed jobs
  don't go ahead.
- If the clock is set back, rules 1 and 4 may not hold of the days that have come back until there's a review.

### Cancelling and finishing
- A cancellation or a finish goes ahead even if it lists another job or hands back an unsafe day. That day
  is named whether or not it has a booking left, or was unsafe before. A finish can list the finished job too.
- A job can finish early whatever its status, and whether or not it has begun. Giving its present last day
  is allowed, and still reviews the grid.
- A finish is refused with the first of 404, 403, 409 `ended` and 400 that fits. So a booking that has
  ended gets 409 even if the date is missing or malformed. A date that's out of range is `bad_dates`.
- A booking whose last day has passed has ended. It can't be cancelled, and keeps its last status.
- A cancelled booking is deleted, even if it has begun, so its past days' flows show its line in service.
- To move a booking, cancel it and request the new dates. Days that were handed back take a new request.

### Members and teams
- A member's name can't have an @ in it.
- An analyst may add any member to a team, unasked. Analysts may book too.
- Someone's bookings stay when they're removed from a team. A repeat of any of their earlier writes, on
  any grid, then gets 409 `already_done`.
- A wrong old password gets 403, and after five a further try waits or gets 429, as a login does. A new
  password that signing up would refuse gets 400. It may be the same as the old one.
