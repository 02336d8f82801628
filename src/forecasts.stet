// The routes for a grid's daily demand and generation.
import error
import json { Json }
import time { Date, DayNumber }
import server/http { Request, Response, SignedIn }
import server/verbs { Verbs }
import ./access
import ./dates
import ./flow { Load }
import ./grid { Grid, Megawatts, Name }
import ./route_options { solving }
import ./state { database }

pub fn add_routes(edit router: http.Router<Text>) {
  router.read("GET /grids/:grid_id/forecast/:day", show)

  // There's room for a different forecast at each junction on each day up to the horizon.
  router.with(http.Options { ..solving, max_body: 8 << 20 }, group => {
    group.write("POST /grids/:grid_id/forecast", change)
  })
}

// A junction that's left out has 0.
type ByJunction = Map<Name, Megawatts>

data Period { first_day: Date, last_day: Date, demand_mw: ByJunction, generation_mw: ByJunction }
data NewForecast is Json { periods: List<Period> }
data DayReply is Json { day: Date, demand_mw: ByJunction, generation_mw: ByJunction }

fn show(caller: SignedIn<Text>, request: Request, grid_id: Str, day: Date) -> DayReply {
  database.read(request, state => {
    viewer = access.viewer(state, caller, grid_id)
    (grid, load) = (viewer.grid(state), viewer.load(state, day))
    DayReply {
      day,
      demand_mw: by_name(grid, load.demand),
      generation_mw: by_name(grid, load.generation),
    }
  })
}

fn change(caller: SignedIn<Text>, request: Request, grid_id: Str, new: NewForecast) -> Response {
  database.write(request, caller, (state, tx) => {
    writer = access.writer(state, tx, grid_id)
    writer.check_is_analyst()
    today = dates.day_of(tx.now)
    state.set_loads(grid_id, new.loads(writer.grid(state), today))
    http.json_of(200, writer.review(edit state, today))
  })
}

// Returns the load of each day that the periods cover.
fn NewForecast.loads(self, grid: Grid, today: DayNumber) -> Map<Int, Load> {
  positions = Map.of_pairs(List.filled_by(grid.junctions.size, at => (grid.junctions[at], at)))
  var loads = Map<Int, Load>()
  for i, period in @periods {
    field = "periods[{i}]"
    span = dates.upcoming_span(period.first_day, period.last_day, today) catch e {
      fail error.with_field(e, field)
    }

    demand = by_position(positions, period.demand_mw, "{field}.demand_mw")
    generation = by_position(positions, period.generation_mw, "{field}.generation_mw")
    if demand.sum(power => power.units) != generation.sum(power => power.units) {
      problem = error.bad_request("Generation has to equal demand.", code: "unbalanced")
      fail error.with_field(problem, field)
    }

    for day in span.first..=span.last {
      if loads.has(day) {
        problem = error.bad_request("It overlaps an earlier period.", code: "bad_dates")
        fail error.with_field(problem, field)
      }

      loads[day] = Load { demand, generation }
    }
  }

  loads
}

fn by_position(positions: Map<Name, Int>, given: ByJunction, field: Str) -> List<Megawatts> {
  var powers = List.filled(positions.size, Megawatts(0))
  for name, power in given {
    at = positions.get(name)
      else fail error.with_field(error.bad_request("isn't a junction"), "{field}.{name}")
    powers[at] = power
  }

  powers
}

fn by_name(grid: Grid, powers: [Megawatts]) -> ByJunction {
  Map.of_pairs(List.filled_by(powers.size, at => (grid.junctions[at], powers[at])))
}
