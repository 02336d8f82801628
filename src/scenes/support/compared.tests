// Steps whose answers are compared with those of the plain model.
import json
import random
import server/scenarios { Reply, TestClient }
import /src/comparison { compare_explanation, compare_listed_explanation }
import /src/model { Booked, Model }
import /src/samples { date_text }
import ./replies { is_review, listed_ids }
import ./requests { book }

pub fn compare_review(reply: Reply, edit expected: Model) {
  expected.review()
  expect is_review(reply, expected.ids(is_approved: true), expected.ids(is_approved: false))
  expect reply.int_at("for_review.size") == 0 or not expected.unsafe_days().is_empty()
}

pub fn compare_request(ann: TestClient, path: Str, edit expected: Model, wanted: Booked) {
  reply = book(ann, path, "line {wanted.line}", wanted.first, wanted.last)
  if expected.bad_days(wanted.line, wanted.first, wanted.last).is_empty() {
    expect reply.status() == 201
    expected.bookings.push(Booked { ..wanted, id: reply.text_at("id") })
  } else {
    expect reply.status() == 409
    compare_explanation(reply.body, expected, wanted)
  }
}

// Compares the list of bookings under review, the unsafe days, and one booking's explanation.
pub fn compare_listed(ann: TestClient, path: Str, expected: Model, edit rng: random.Rng) {
  listed = ann.get("{path}/review")
  expect listed_ids(listed) == expected.ids(is_approved: false)
  unsafe_days = expected.unsafe_days()
  expect listed.json_at("unsafe_days") == json.encode(unsafe_days.map(day => date_text(day)))
  expect unsafe_days.all(day => expected.booked_on(day).all(booked => not booked.is_approved))

  under_review = expected.bookings.filter(booked => not booked.is_approved)
  chosen = rng.choice(under_review) else return
  compare_listed_explanation(ann.get("{path}/review/{chosen.id}").body, expected, chosen)
}
