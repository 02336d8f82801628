// Lemmas for the claims about a grid's rows.
part of state

proof fn days_have_own_numbers() {
  claim every a: Date {
    every b: Date { (a.day_number() == b.day_number()) == (a == b) }
  }

  prove every day: Date { time.date_of_epoch_day(time.epoch_day(day)) == day } by {
    time.epoch_day_round_trip(day)
  }
}
