# Reviews

## 2027-01-07, at 661a190
One bug, in which jobs a refusal blames. I saw no unsafe approval, lost data or access by an outsider.

In these cases every line runs from dam to town, with reactance 10 and limit 100 MW unless it says
otherwise, and day n is n days from today.

### Bug: a refusal can blame the oldest job when the newest could give way
- **Input.** Enter lines A to E, where B's limit is 35 MW. The dam sends the town 120 MW on day 1.
  Book A, B and C for day 1, in that order, and all are approved. Request D for day 1.
- **Right answer.** 409, with C's job as its conflict. Cancelling either A's job or C's gets D approved
  (I tried each), and NOTES.md says "If any one of several could give way, the newest is named."
- **What it did.** 409, with only A's job in `conflicts` and `conflicting_jobs`. So the planner who
  booked first is the one who's asked to move.

It can also blame two jobs where one would do. Enter A, B and E (reactance 5, limit 200 MW), C and D,
and F (limit 50 MW), with 150 MW on day 1. Book A, B, C and D in order, and request E. Cancelling either
A's job or B's gets it approved, so B's should be named. It named C's and D's, and cancelling just one
of those still gets 409.

### Gaps for the owner to decide
I saw each of these. They follow README.md or NOTES.md, so they aren't bugs, but they could hurt a user.

1. **A finish can leave a line overloaded, with no warning.** Take three lines, one with a limit of 40 MW,
   and 90 MW on days 1 and 2. Book the weak one for both days, raise day 2 to 150 MW, and finish the job
   on day 1. The weak line now carries 50 MW on day 2. The answer is a plain 200, and `unsafe_days` is
   empty, since that day has no booking.
2. **A finish can list another job without saying so.** On that grid at 90 MW, also book a second line for
   day 2. The same finish puts it under review, and the answer doesn't mention it.
3. **An approval doesn't warn that a customer is one trip from being cut off.** With two watched lines of
   200 MW and 150 MW to carry, booking one gets a plain 201. Only the day's study shows the town `at_risk`.
4. **A job can stay listed with nothing wrong.** Once its bad day has passed, or a later booking has made
   it safe, its explanation has no `problems`, but it stays under review until something causes a review.
5. **A stranger can spoil a retry.** Any member can add you to a team of theirs and remove you. Repeating
   your earlier booking on your own grid, with its key, then gets 409 `already_done` and no id.

Earlier tickets accepted these three:

6. An approved day can fail a trip if a listed job doesn't go ahead.
7. Cancelling a job that has begun erases the days that its line was out. Now that a job can finish
   early, should that be refused?
8. After the clock is set back a day, a booking can stay approved on an unsafe day, and requests get 500.

### What I tried
- 39,200 random steps on 560 small meshes, against a model of my own in exact fractions. They covered
  requests, forecasts, settings, finishes, cancellations, flows, studies and explanations. Twelve days'
  conflicts showed the bug above. All else agreed, with flows to within a watt.
- 80 grids of 60 junctions with extreme reactances and powers. The worst imbalance was 2 W.
- Odd names, numbers, dates, bodies and page cursors, an outsider's requests, and repeated and reused keys.
- Twelve racing requests, kills during writes, a second server on the same data, data behind a link, and
  a journal cut short. The second server and the short journal were each refused with a clear message.
- Days passing and the clock going back, in simulated scenes. I didn't try an upgrade from older data.
- The largest grid with 2,000 bookings, and with six listed jobs a day and every line watched. No request
  by itself took over 5 s. There each one-day booking takes 2.3 s and holds up other grids' writes. Of 24
  at once, 11 got 503 after 30 s, and none of those was saved.
- A different forecast for each of 731 days at 60 junctions. With long names that aren't ASCII it's over
  8 MB and gets 413, so it has to be sent in parts. README.md doesn't give that limit.
