# Notes

## Open questions about the spec
- **Who is a customer?** A junction that has demand on the day in question. One with generation has
  to stay connected too. A junction with neither that day may be cut off, or no spur line could ever
  be maintained. To protect one regardless, forecast 0.001 MW for it.
- **What if generation doesn't equal demand?** The forecast is refused. The service doesn't pick a
  generator to make up the difference, and doesn't redispatch to make an outage fit.
- **Which of two bookings goes to review when only the pair is unsafe?** Both. The spec gives no
  priorities, so people decide. Cancelling one reconfirms the other.
- **Is a line out while its booking is under review?** It may be, since the work may have begun. So
  the booking keeps its dates, and other outages have to be safe both if all the bookings under
  review go ahead and if none does. Mixtures aren't tried until one is cancelled or reconfirmed.
- **May two jobs share one outage of a line?** No. The second is refused, and told of the first.

## Rules that must always hold
1. An approved outage never disconnects a customer.
2. An approved outage never overloads a line in the model, whatever else is booked on its days.
3. Power balances at every junction to within 0.0001 MW, and divides by the lines' reactances.
4. After a forecast changes, each booking is either reconfirmed or listed exactly once for review.
5. The dates that a refusal suggests are clear, and no nearer ones are.
6. Only a grid's team can see it or change it, and only its analysts can change its forecast.
