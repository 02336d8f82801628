// How scenes begin. Each runs the real server on a simulated network, disk and clock.
import server/scenarios { TestClient }
import /src/main
import /src/model { Booked, up_to }
import ./bodies { GridBody, ladder, to_town, valley }
import ./requests { add_planner, enter, forecast, sign_up }

pub fn with_server(scene: fn()) { scenarios.run(main.main, scene) }

// Runs a scene with Ann, and the path of a grid that she has entered.
pub fn on_grid(body: GridBody, scene: fn(TestClient, Text)) {
  with_server(() => {
    analyst = sign_up("ann")
    scene(analyst, enter(analyst, body))
  })
}

// Runs a scene with an analyst, a planner and a valley. On days 0 to 30 it needs two of its
// three lines.
pub fn in_valley(scene: fn(TestClient, TestClient, Text)) {
  on_grid(valley, (ann, path) => {
    expect forecast(ann, path, [to_town(0, 30, 150)]).status() == 200
    scene(ann, add_planner(ann, path, "bo"), path)
  })
}

// Three equal lines of 100 MW carry 60 MW to the town, on days 1 to 5.
pub fn on_three_lines(scene: fn(TestClient, Text)) {
  on_grid(ladder(3), (ann, path) => {
    expect forecast(ann, path, [to_town(1, 5, 60)]).status() == 200
    scene(ann, path)
  })
}

// Twelve equal lines of 100 MW carry 10 MW to the town, on days 0 to 40.
pub fn on_ladder(scene: fn(TestClient, Text)) {
  on_grid(ladder(12), (ann, path) => {
    expect forecast(ann, path, [to_town(0, 40, 10)]).status() == 200
    scene(ann, path)
  })
}

pub const rungs: List<Text> = ["A", "B", "C", "D"]

// Four equal lines of 100 MW carry 150 MW to the town, on days 0 to 10.
pub fn on_short_ladder(scene: fn(TestClient, Text)) {
  on_grid(ladder(4), (ann, path) => {
    expect forecast(ann, path, [to_town(0, 10, 150)]).status() == 200
    scene(ann, path)
  })
}

// Thirty jobs of this length, each a day after the last. They take the ladder's lines in turn.
pub fn chain(length: Int) -> List<Booked> {
  up_to(30).map(i => {
    Booked { id: "job-{(i + 1).zero_pad(2)}", line: i % 12, first: i + 1, last: i + length }
  })
}
