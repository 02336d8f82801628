// A slow, plain model of one grid, written from SPEC.md and NOTES.md. It calls none of the code.
//
// The grid is main.tests' valley, with a north line that's limited to 40 MW. The lines from the dam
// are equal, so each working one carries the same share.

pub const line_names: List<Text> = ["north", "middle", "south", "spur"]
const limits = [40, 100, 100]
const spur = 3
const spur_limit = 20

pub data Demand { town: Int, farm: Int }
pub data Booked { id: Text, line: Int, first: Int, last: Int, is_approved: Bool = true }
pub data Model { today: Int = 1, demands: Map<Int, Demand> = Map(), bookings: List<Booked> = [] }

fn Model.is_safe(self, day: Int, out: [Int]) -> Bool {
  Demand { town, farm } = @demands.get(day) else return false
  if farm > spur_limit or (farm > 0 and out.has(spur)) { return false }

  working = [0, 1, 2].filter(line => not out.has(line))
  if working.is_empty() { return town + farm == 0 }
  working.all(line => town + farm <= limits[line] * working.size)
}

fn Model.is_day_safe(self, day: Int, bookings: [Booked]) -> Bool {
  on_day = bookings.filter(booked => booked.first <= day <= booked.last)
  @is_safe(day, on_day.map(booked => booked.line))
    and @is_safe(day, on_day.filter(booked => booked.is_approved).map(booked => booked.line))
}

// Whether the line could be booked for the day, if the bookings in `ignored` weren't there.
pub fn Model.has_room(self, line: Int, day: Int, ignored: [Text] = []) -> Bool {
  others = @bookings.filter(booked => not ignored.has(booked.id))
  day >= @today
    and not others.any(booked => booked.line == line and booked.first <= day <= booked.last)
    and @is_day_safe(day, others + [Booked { id: "", line, first: day, last: day }])
}

pub fn Model.bad_days(self, line: Int, first: Int, last: Int) -> List<Int> {
  List.filled_by(last - first + 1, i => first + i).filter(day => not @has_room(line, day))
}

// The first day of the nearest clear dates in a direction, which is 1 or -1.
pub fn Model.nearest(self, line: Int, first: Int, last: Int, direction: Int) -> Int? {
  for distance in 1..40 {
    shift = distance * direction
    if @bad_days(line, first + shift, last + shift).is_empty() { return first + shift }
  }

  none
}

fn Model.has_unsafe_day(self, booked: Booked) -> Bool {
  for day in max(booked.first, @today)..=booked.last {
    if not @is_day_safe(day, @bookings) { return true }
  }

  false
}

pub fn Model.review(edit self) {
  for edit booked in @bookings { booked.is_approved = true }
  for _ in 0..@bookings.size {
    @bookings = @bookings.map(booked => {
      Booked { ..booked, is_approved: booked.is_approved and not @has_unsafe_day(booked) }
    })
  }
}

pub fn Model.ids(self, is_approved: Bool) -> List<Text> {
  @bookings.filter(booked => booked.is_approved == is_approved).map(booked => booked.id)
}

pub fn Model.pass_day(edit self) {
  @today += 1
  today = @today
  @bookings.retain(booked => booked.last >= today)
}
