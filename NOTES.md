# Notes

## Open questions about the spec
- **What if many bookings are under review on one day?** Each doubles the outcomes to solve, so up to
  3 are allowed for. On a day with more, nothing is approved or reconfirmed, though it might be safe.
  **That spreads**, since the jobs that are listed for it crowd their other days. Where five or more
  jobs always overlap, one unsafe day lists the whole calendar, until that day is put right or has
  passed and there's a review. Raising `max_under_review` by one allows one more job at a time, and
  doubles the time of the slowest change, which is about 0.5 s. Or a job under review could count as
  going ahead until it's cancelled. That needs no limit, but others could then depend on its outage.
- **Who is a customer?** A junction that has demand on the day in question. One with generation has
  to stay connected too. A junction with neither that day may be cut off, or no spur line could ever
  be maintained. To protect one regardless, forecast 0.001 MW for it.
- **What if generation doesn't equal demand?** The forecast is refused. The service doesn't pick a
  generator to make up the difference, and doesn't redispatch to make an outage fit.
- **Which of two bookings goes to review when only the pair is unsafe?** Both. The spec gives no
  priorities, so people decide. Cancelling one reconfirms the other.
- **Is a line out while its booking is under review?** It may be, since the work may have begun. So
  the booking keeps its dates, and other outages have to be safe whichever of the bookings under
  review go ahead.
- **May two jobs share one outage of a line?** No. The second is refused, and told of the first.
- **Which jobs conflict with an outage that's unsafe even alone?** Only one on its own line is named.
  But one job may make it safe and another undo that, and then the second isn't named, though
  cancelling it would clear the day. To be sure of finding it, every set of jobs would have to be tried.
- **Who may sign up, and must they agree to join a team?** Anyone may, and an analyst can add any member
  unasked. They can't leave. Removing them also makes a repeat of any of their earlier writes, on any
  grid, get 409 `already_done`. So a stranger can be a nuisance, and can fill about 30 MB of memory with
  each account's forecasts. Outside a trusted network, both would need invitations.
- **Should a job that has begun be kept when it's cancelled?** It's deleted, so the flows of its past
  days then show its line in service. It could be ended early instead.
- **What if the clock is set back to an earlier day?** A booking that was reconfirmed once its unsafe
  day had passed stays approved, and its grid's requests get 500, until a review or until that day
  passes again. The service could remember the latest day instead, but a clock that had jumped ahead
  would then end bookings for good.

## Rules that must always hold
1. An approved outage never disconnects a customer.
2. An approved outage never overloads a line in the model, whatever else is booked on its days.
3. Power balances at every junction to within 0.0001 MW, and divides by the lines' reactances.
4. After a forecast changes, each booking is either reconfirmed or listed exactly once for review.
5. The dates that a refusal suggests are clear, and no nearer ones are.
6. Only a grid's team can see it or change it, and only its analysts can change its forecast. The one
   exception is the review at the first start after an upgrade.
7. A review lists a booking only if one of its remaining days couldn't be approved.
8. Nothing in a booking changes but its status.

## Other rules
- A grid has to be in one piece, and can't be changed or removed. To correct one, enter another.
- Names of junctions and lines are matched exactly. Two lines may join the same junctions.
- A flow is positive from a line's `from` to its `to`. It's rounded to the watt before it's compared
  with the limit, and a line that's exactly at its limit isn't overloaded.
- A junction that a forecast's period leaves out has 0. One request's periods mustn't overlap.
- Today can be forecast and booked, but no earlier day can.
- An outage is refused if any line would be overloaded, even one that's overloaded without it.
- A refused request isn't saved, and suggested dates aren't held.
- `disconnected` lists the junctions in use that aren't on the island with the most generation.
- A day's problem is what happens if all of its bookings go ahead. If that's safe, it's what happens
  if some of those under review don't, so a line that's booked can be named as overloaded.
- A day's conflicts are jobs without which it would be clear, and it wouldn't be if any one of them
  stayed. If any one of several could give way, the newest is named.
- Conflicts are searched for from the first bad day on, in up to 100,000 outcomes for one explanation.
  A day that the search doesn't finish has null, and adds nothing to `conflicting_jobs`.
- A review covers the bookings that haven't ended, and only their days from today on. It reconfirms
  one that was under review if it's now safe. A new booking never changes another's status.
- A cancellation can put another booking under review, since a line's return can overload it.
- A cancelled booking is deleted. One that has ended can't be cancelled, and keeps its last status.
- To move a booking, cancel it and request the new dates.
- Analysts may book too. Nobody changes their own role, so a grid always has an analyst.
- Someone's bookings stay when they're removed from a team.
- A member's name can't have an @ in it.
