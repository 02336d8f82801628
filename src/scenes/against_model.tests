// Drawn runs of requests, whose every answer is compared with the plain model.
import random
import server/scenarios { Reply, TestClient, wait }
import /src/comparison { Shape, compare_study, draw_model, draw_security, draw_surpluses }
import /src/model { Booked, Model }
import /src/samples { date_text }
import ./support/bodies { grid_of_model, period_of_model }
import ./support/compared { compare_listed, compare_request, compare_review }
import ./support/replies { hands_back }
import ./support/requests { enter, finish, forecast, sign_up, study, watch }
import ./support/set_ups { with_server }

with scenarios

test "the server agrees with a plain model of parallel lines" (seed: u64) {
  set_time_limit(120s)
  compare_with_model(seed, :parallel)
}

test "the server agrees with a plain model of a mesh" (seed: u64, is_drawn: Bool) {
  set_time_limit(120s)
  compare_with_model(seed, if is_drawn { :drawn } else { :mesh })
}

test "the server agrees with a plain model as the watched lines change" (seed: u64, shape: Shape) {
  set_time_limit(120s)
  compare_with_model(seed, shape, is_watched: true)
}

fn compare_with_model(seed: u64, shape: Shape, is_watched: Bool = false) {
  with_server(() => {
    var rng = random.new(seed)
    var expected = draw_model(edit rng, shape)
    ann = sign_up("ann")
    path = enter(ann, grid_of_model(expected))
    for _ in 0..70 {
      first = expected.today + rng.below(6)
      last = first + rng.below(3)
      match rng.below(14) {
        0..=5 => {
          wanted = Booked { id: "", line: rng.below(expected.lines.size), first, last }
          compare_request(ann, path, edit expected, wanted)
        }
        6..=9 => {
          surpluses = draw_surpluses(edit rng, expected.junction_count)
          for day in first..=last + 3 { expected.surpluses[day] = surpluses }
          changed = forecast(ann, path, [period_of_model(first, last + 3, surpluses)])
          compare_review(changed, edit expected)
        }
        10 => if not expected.bookings.is_empty() {
          cancelled = expected.bookings.remove(rng.below(expected.bookings.size))
          reply = ann.delete("{path}/bookings/{cancelled.id}")
          expected.review()
          compare_hand_back(reply, expected, cancelled.first, cancelled.last)
        }
        11 | 12 => compare_finish(ann, path, edit expected, edit rng)
        else => {
          wait(24h)
          expected.pass_day()
        }
      }

      if is_watched { compare_trips(ann, path, edit expected, first, edit rng) }
      compare_listed(ann, path, expected, edit rng)
    }
  })
}

// Changes the setting now and then, and compares the day's study.
fn compare_trips(ann: TestClient, path: Str, edit expected: Model, day: Int, edit rng: random.Rng) {
  if rng.below(6) == 0 {
    draw_security(edit rng, edit expected)
    names = expected.watched.reversed().map(line => "line {line}")
    compare_review(watch(ann, path, names, expected.emergency_percent), edit expected)
  }

  shown = study(ann, path, day)
  if expected.surpluses.has(day) {
    compare_study(shown.body, expected, day)
  } else {
    expect shown.status() == 404
  }
}

fn compare_hand_back(reply: Reply, expected: Model, first: Int, last: Int) {
  days = expected.unsafe_freed_days(first, last)
  expect hands_back(reply, expected.ids(is_approved: true), expected.ids(is_approved: false), days)
  expect reply.int_at("for_review.size") == 0 or not expected.unsafe_days().is_empty()
}

// Finishes a drawn booking, on one of its days or just outside them.
fn compare_finish(ann: TestClient, path: Str, edit expected: Model, edit rng: random.Rng) {
  if expected.bookings.is_empty() { return }
  at = rng.below(expected.bookings.size)
  was = expected.bookings[at]
  last = was.first - 1 + rng.below(was.last - was.first + 3)
  reply = finish(ann, path, was.id, last)
  if expected.finish(at, last) is some(finished) {
    expect reply.json_at("booking") == ann.get("{path}/bookings/{was.id}").body
    compare_hand_back(reply, expected, last + 1, was.last)

    // If it has days left, it's approved just when a request for them would be.
    bad_days = expected.without([was.id]).bad_days(was.line, max(was.first, expected.today), last)
    expect last < expected.today or finished.is_approved == bad_days.is_empty()
  } else {
    expect reply.status() == 400
  }

  for booked in expected.ended + expected.bookings {
    shown = ann.get("{path}/bookings/{booked.id}")
    expect shown.text_at("first_day") == date_text(booked.first)
    expect shown.text_at("last_day") == date_text(booked.last)
    expect (shown.text_at("status") == "approved") == booked.is_approved
  }
}
