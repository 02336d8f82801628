// The nearest dates on which a job could be booked.
import ./calendar { Calendar }
import ./dates { Span, horizon }
import ./safety

// Whether these dates could be booked in place of `days`, and no nearer ones could.
pub spec fn are_nearest(
  calendar: Calendar,
  line: Size,
  days: Span,
  earlier: Span?,
  later: Span?,
) -> Bool {
  length = days.last - days.first
  (if earlier is some(moved) {
    moved.first < days.first
      and moved.last == moved.first + length
      and could_book(calendar, line, moved.first, length)
  })
    and (if later is some(moved) {
      moved.first > days.first
        and moved.last == moved.first + length
        and could_book(calendar, line, moved.first, length)
    })
    and every first: Int {
      if could_book(calendar, line, first, length) and first != days.first {
        if first < days.first {
          earlier is some(moved) and first <= moved.first
        } else {
          later is some(moved) and moved.first <= first
        }
      }
    }
}

spec fn could_book(calendar: Calendar, line: Size, first: Int, length: Int) -> Bool {
  calendar.today <= first <= first + length <= calendar.today + horizon
    and every day in first..first + length + 1 { calendar.has_room(line, day) }
}

// Returns the nearest earlier and later dates. `known` says whether some of the days have room, so
// that those aren't examined again.
pub fn nearest(
  calendar: Calendar,
  line: Size,
  days: Span,
  known: Map<Int, Bool>,
) -> (Span?, Span?) {
  proved require every day, has_room in known { has_room == calendar.has_room(line, day) }
  claim are_nearest(calendar, line, days, result.0, result.1)
  claim safety.examine.calls.size <= calendar.most_daily_outcomes() * (horizon + 1)

  clear = clear_days(calendar, line, known)

  // So what `move_to_clear` claims of the clear days is true of the calendar.
  prove every first: Int {
    could_begin(clear, days, first) == could_book(calendar, line, first, days.last - days.first)
  }

  move_to_clear(clear, days)
}

// The days on which there's room for a job on this line.
fn clear_days(calendar: Calendar, line: Size, known: Map<Int, Bool>) -> Set<Int> {
  proved require every day, has_room in known { has_room == calendar.has_room(line, day) }
  claim every day in result { calendar.today <= day <= calendar.today + horizon }
  claim every day in calendar.today..calendar.today + horizon + 1 {
    result.has(day) == calendar.has_room(line, day)
  }

  claim safety.examine.calls.size <= calendar.most_daily_outcomes() * (horizon + 1)

  var clear = Set<Int>()
  for day in calendar.today..calendar.today + horizon + 1 {
    invariant safety.examine.calls.size <= calendar.most_daily_outcomes() * (day - calendar.today)

    has_room = known.get(day) else calendar.has_room(line, day)
    if has_room { clear.add(day) }
  }

  clear
}

// Whether a job as long as `days` would have only clear days, if it began on `first`.
spec fn could_begin(clear: Set<Int>, days: Span, first: Int) -> Bool {
  clear.has(first) and every day in first..first + days.last - days.first + 1 { clear.has(day) }
}

// Returns `days` moved back, and moved forward, by as little as makes all of them clear.
fn move_to_clear(clear: Set<Int>, days: Span) -> (Span?, Span?) {
  spec length = days.last - days.first
  claim if result.0 is some(earlier) {
    earlier.first < days.first
      and earlier.last == earlier.first + length
      and could_begin(clear, days, earlier.first)
  }

  claim if result.1 is some(later) {
    later.first > days.first
      and later.last == later.first + length
      and could_begin(clear, days, later.first)
  }

  claim every first: Int {
    if could_begin(clear, days, first) and first != days.first {
      if first < days.first {
        result.0 is some(earlier) and first <= earlier.first
      } else {
        result.1 is some(later) and later.first <= first
      }
    }
  }

  firsts = clear.keys().filter(first => is_clear_from(clear, days, first))
  earlier = firsts.filter(first => first < days.first).max()
  later = firsts.filter(first => first > days.first).min()
  (earlier.map(first => days.moved_to(first)), later.map(first => days.moved_to(first)))
}

fn is_clear_from(clear: Set<Int>, days: Span, first: Int) -> Bool {
  claim result == could_begin(clear, days, first)

  for day in first..first + days.last - days.first + 1 {
    if not clear.has(day) { return false }
  }

  true
}
