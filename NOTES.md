# Notes

## Rules that must always hold
1. On its remaining days, an approved outage never disconnects a customer or overloads a line in the
   model, whichever of the listed jobs go ahead. No trip fails on those days either.
2. Power balances at every junction to within 0.0001 MW, and divides by the lines' reactances.
3. After a forecast or a security setting changes, each booking that hasn't ended is either reconfirmed
   or listed exactly once for review.
4. A review lists a booking only if one of its remaining days couldn't be approved. Every booking that
   covers a date in `unsafe_days` is listed, and if there's no such date, a review reconfirms them all.
5. The dates that an explanation suggests are clear, and no nearer ones are. If nothing else changes, a
   listed job can be cancelled and booked on either of its suggestions.
6. Only a grid's team can see it or change it, apart from the review at the first start after an
   upgrade. Only its analysts change its forecast or its security setting, and only a booking's planner
   or an analyst finishes or cancels it.
7. Nothing in a booking changes but its status, and its last day when it's finished early. It never
   gains a day, and finishing it never changes which lines were out on a day before today.
8. A refused request changes nothing.
9. A finish or a cancellation names just the unsafe days that it hands back.
10. Changing a password takes the old one, and ends every earlier session.

## Other rules
- A grid has to be in one piece, and can't be changed or removed. To correct one, enter another.
- Names of junctions and lines are matched exactly. Two lines may join the same junctions.
- A flow is positive from a line's `from` to its `to`. It's rounded to the watt before it's compared
  with the limit, and a line that's exactly at its limit isn't overloaded.
- A junction that a forecast's period leaves out has 0. One request's periods mustn't overlap.
- A forecast whose generation doesn't equal its demand is refused. Nothing is redispatched.
- A junction with demand or generation on a day has to stay connected. One with neither may be cut off.
- Today can be forecast and booked, but no earlier day can.
- A line has one job at a time. A second is refused, and told of the first.
- A job under review keeps its dates, and may or may not go ahead.
- A day is judged in every mixture of up to six jobs under review. On a day with seven or more, nothing
  is approved or reconfirmed, though it might be safe.
- An outage is refused if any line would be overloaded, even one that's overloaded without it.
- A trip that overloads a line fails, even if it would without any job.
- A trip is `at_risk` if it would disconnect anyone with at most one booked line out, even if that isn't
  everyone whom it disconnects with all of them out. Its flows aren't worked out.
- A trip that cuts off only junctions with no demand or generation that day disconnects nobody.
- Where listed jobs already disconnect someone, every trip counts as disconnecting them.
- A past day's study has the lines out that were booked for it, and goes by the present setting.
- Suggested dates aren't held.
- `disconnected` lists the junctions in use that aren't on the island with the most generation.
- A day's problem is what happens if all of its bookings go ahead. If that's safe, it's what happens
  if some of those under review don't, so a line that's booked can be named as overloaded.
- A day's conflicts are jobs without which it would be clear, and it wouldn't be if any one of them
  stayed.
- For an outage that's unsafe or fails a trip even alone, only a job on its own line is named. That's so
  even if taking away another line's job would clear the day.
- Conflicts are searched for from the first bad day on, in up to 100,000 outcomes for one explanation.
  A day that the search doesn't finish has null, and adds nothing to `conflicting_jobs`. Each set of
  jobs that it tries counts one for each mixture and, if those are safe, one for each trip, even if an
  early one fails.
- A review covers the bookings that haven't ended, and only their days from today on. It reconfirms
  one that was under review if it's now safe. A new booking never changes another's status.
- Both jobs of an unsafe pair are listed. Cancelling one reconfirms the other.
- `unsafe_days` has each date from today on that a booking covers, and on which someone is disconnected
  or a line is overloaded with all of its booked lines out, or a trip fails. A day isn't in it merely
  for being crowded, or for being unsafe only if some listed jobs don't go ahead. Asking for it changes
  no status.
- The first start on data from when the limit was three reviews every grid by the limit of six.
- If the clock is set back to an earlier day, a grid may need a review. Rules 1 and 4 may not
  hold of the days that have come back until it has had one.
- A cancellation or an early finish can put another booking under review, since a line that returns can
  be overloaded, or can trip. That can in turn list the finished job, if it has days left.
- Every finish reviews the grid, even one that gives the present last day.
- A finish is refused with the first of 404, 403, 409 `ended` and 400 that fits. So a booking that has
  ended gets 409 even if the date is missing or malformed. A date that's out of range is `bad_dates`.
- A cancelled booking is deleted, even if it has begun, so its past days' flows show its line in service.
- A booking that has ended can't be cancelled, and keeps its last status.
- To move a booking, cancel it and request the new dates. Days that were handed back take a new request.
- Anyone may sign up, and an analyst may add any member to a team, unasked.
- Analysts may book too. Nobody changes their own role, so a grid always has an analyst.
- Someone's bookings stay when they're removed from a team. A repeat of any of their earlier writes, on
  any grid, then gets 409 `already_done`.
- A member's name can't have an @ in it.
- A password can be changed to itself, which still ends the earlier sessions. After five wrong old
  passwords, a further try waits or gets 429, as a login does.
