# Reviews

## 2027-01-07, at 661a190
One bug, in which jobs a refusal blames. I saw no unsafe approval, lost data or access by an outsider.

In these cases every line runs from dam to town, with reactance 10 and limit 100 MW unless it says
otherwise, and day n is n days from today.

### Bug: a refusal can blame the oldest job when the newest could give way
- **Input.** Enter lines A to E, where B's limit is 35 MW. The dam sends the town 120 MW on day 1.
  Book A, B and C for day 1, in that order, and all are approved. Request D for day 1.
- **Right answer.** 409, with C's job as its conflict. Cancelling either A's job or C's gets D approved
  (I tried each), and NOTES.md says "If any one of several could give way, the newest is named."
- **What it did.** 409, with only A's job in `conflicts` and `conflicting_jobs`. So the planner who
  booked first is the one who's asked to move.

It can also blame two jobs where one would do. Enter A, B and E (reactance 5, limit 200 MW), C and D,
and F (limit 50 MW), with 150 MW on day 1. Book A, B, C and D in order, and request E. Cancelling either
A's job or B's gets it approved, so B's should be named. It named C's and D's, and cancelling just one
of those still gets 409.

### Gaps for the owner to decide
I saw each of these. They follow README.md or NOTES.md, so they aren't bugs, but they could hurt a user.

1. **A finish can leave a line overloaded, with no warning.** Take three lines, one with a limit of 40 MW,
   and 90 MW on days 1 and 2. Book the weak one for both days, raise day 2 to 150 MW, and finish the job
   on day 1. The weak line now carries 50 MW on day 2. The answer is a plain 200, and `unsafe_days` is
   empty, since that day has no booking.
2. **A finish can list another job without saying so.** On that grid at 90 MW, also book a second line for
   day 2. The same finish puts it under review, and the answer doesn't mention it.
3. **An approval doesn't warn that a customer is one trip from being cut off.** With two watched lines of
   200 MW and 150 MW to carry, booking one gets a plain 201. Only the day's study shows the town `at_risk`.
4. **A job can stay listed with nothing wrong.** Once its bad day has passed, or a later booking has made
   it safe, its explanation has no `problems`, but it stays under review until something causes a review.
5. **A stranger can spoil a retry.** Any member can add you to a team of theirs and remove you. Repeating
   your earlier booking on your own grid, with its key, then gets 409 `already_done` and no id.

Earlier tickets accepted these three:

6. An approved day can fail a trip if a listed job doesn't go ahead.
7. Cancelling a job that has begun erases the days that its line was out. Now that a job can finish
   early, should that be refused?
8. After the clock is set back a day, a booking can stay approved on an unsafe day, and requests get 500.

### What I tried
- 39,200 random steps on 560 small meshes, against a model of my own in exact fractions. They covered
  requests, forecasts, settings, finishes, cancellations, flows, studies and explanations. Twelve days'
  conflicts showed the bug above. All else agreed, with flows to within a watt.
- 80 grids of 60 junctions with extreme reactances and powers. The worst imbalance was 2 W.
- Odd names, numbers, dates, bodies and page cursors, an outsider's requests, and repeated and reused keys.
- Twelve racing requests, kills during writes, a second server on the same data, data behind a link, and
  a journal cut short. The second server and the short journal were each refused with a clear message.
- Days passing and the clock going back, in simulated scenes. I didn't try an upgrade from older data.
- The largest grid with 2,000 bookings, and with six listed jobs a day and every line watched. No request
  by itself took over 5 s. There each one-day booking takes 2.3 s and holds up other grids' writes. Of 24
  at once, 11 got 503 after 30 s, and none of those was saved.
- A different forecast for each of 731 days at 60 junctions. With long names that aren't ASCII it's over
  8 MB and gets 413, so it has to be sent in parts. README.md doesn't give that limit.

## 2027-01-07, a second review, at 75b79f5
One new bug, in the dates that are suggested for a job under review. I saw no unsafe approval, lost data
or access by an outsider. The code hasn't changed, so the bug above is still open. Lines and days are
written as above.

### Bug: the dates suggested for a listed job can be refused when it's moved there
- **Input.** Enter lines A to D, where C's limit is 40 MW and D's is 25 MW. The dam sends the town 40 MW
  on days 1 to 3. Watch A at 100 percent. Book C for days 1 to 2 and D for days 2 to 3. Raise days 1 and
  2 to 90 MW, which lists just C's job. Its `GET /grids/:grid/review/:id` gives days 2 to 3 as
  `clear_later`. Move it as NOTES.md says to: cancel it, and request C for days 2 to 3.
- **Right answer.** Either 201, or a null `clear_later` in the first place. README.md calls these "the
  nearest clear dates", and says of an explanation that "The dates that it suggests have room". Nobody
  else changed anything in between.
- **What it did.** 409 `overload` on day 2, with D at 30 MW, no conflicts and no clear dates. So the
  planner has given up their booking for dates that they can't have, and D's job is now listed too.
  Requesting before cancelling gets 409 as well, and so does finishing on day 1 in place of cancelling.

It can also miss dates that are clear, even with no line watched. Enter A to C, where C's limit is 40 MW,
with 90 MW on days 1 to 9. Book C for days 1 to 9 and B for days 1 to 2, and raise day 1 to 150 MW. B's
explanation has null for both suggestions. But cancel B's job and request days 2 to 3, and it's approved.

Both are rare. Moving a listed job on 2,684 random grids missed nearer dates seven times, and never had a
suggestion refused. I built the first case by hand.

### More gaps for the owner to decide
I saw each of these. None breaks a written rule.

9. **The version with the limit of three starts on today's data** (1a55506). README.md says that going
   back takes a backup, but nothing stops an operator who skips it. With five listed jobs on a day, a
   harmless request there got 500, and a forecast listed every job. Today's version doesn't review that
   data again, so 31 jobs stayed listed, where a review lists 5.
10. **A listed job's conflicts can stay null.** On the largest grid, with every line watched and eight
    listed jobs of a year each, an explanation had null on 189 of 365 days. README.md says to ask for
    fewer days, but `GET /grids/:grid/review/:id` takes no dates.
11. **Nobody can change a password,** and logging out leaves a member's other sessions working. So a leaked
    password gives lasting access, until another analyst removes that member from each team.
12. **Strangers can stop everyone's bookings.** With `STET_MEMORY=256M`, four new accounts filled the store
    with forecasts in 2 s, and another team's request then got 507. No route removes a grid or a forecast.

An earlier ticket accepted this one:

13. A refusal can name no job where cancelling one would clear the day. Enter A to D, where D's limit is
    35 MW, with 120 MW on day 1. Book D and then C. B is refused with no conflicts, since it's unsafe
    alone, but it's approved once C's job is cancelled.

### What I tried
- Following a listed job's advice, as above.
- Upgrades from data that five earlier builds wrote, then going back, and forward again. Bookings, teams,
  tokens and repeated keys came through, and the first version's unsafe approval was listed. No build from
  before trips would start once a setting was saved.
- Forty odd member names, each signed up and, if allowed, added to a team and removed. Logging out across
  a restart, and a login's key reused with a wrong password.
- Two analysts removing or demoting each other at once, eight copies of one keyed request at once, and a
  refused request repeated with its key once the way was clear.
- Full memory, and a limit on the size of files. Forecasts, finishes, cancellations and logins still worked,
  and a restart kept the bookings and forecasts that had been acknowledged.
- A 25 MB refusal (0.2 s), one bad day that lists 2,000 jobs (0.2 s), seven slow explanations at once
  (under 5 s, and no other request waited), and pages of 300 grids.
- README.md's session as it's written, a junction given twice in a forecast, and the years 0 and 9999.
