// Entering grids, and reading them back.
import json
import server/scenarios { Reply, TestClient, anonymous, kill, start }
import /src/model { up_to }
import ./support/bodies { GridBody, LineBody, ladder, valley }
import ./support/replies { ids_at, is_bad }
import ./support/requests { add_planner, enter, post_grid, sign_up }
import ./support/set_ups { on_three_lines, with_server }

with scenarios

test "a member enters a grid" {
  with_server(() => {
    expect post_grid(anonymous(), valley).status() == 401
    entered = post_grid(sign_up("ann"), valley)
    expect entered.status() == 201
    expect entered.json_at("lines.3")
      == `{"name":"spur","from":"town","to":"farm","reactance":2.500,"limit_mw":20.000}`
  })
}

fn post_changed_valley(member: TestClient, change: fn(edit GridBody)) -> Reply {
  var changed = copy valley
  change(edit changed)
  post_grid(member, changed)
}

test "a grid that makes no sense is refused" {
  with_server(() => {
    ann = sign_up("ann")
    expect is_bad(post_changed_valley(ann, it => it.junctions.push("dam")), "junctions[3]")
    expect is_bad(post_changed_valley(ann, it => it.junctions.push("island")), "lines")
    expect is_bad(post_changed_valley(ann, it => it.lines[1].name = "north"), "lines[1]")
    expect is_bad(post_changed_valley(ann, it => it.lines[2].from = "city"), "lines[2].from")
    expect is_bad(post_changed_valley(ann, it => it.lines[3].to = "town"), "lines[3]")
    expect is_bad(post_changed_valley(ann, it => it.lines[3].reactance = 0), "lines[3].reactance")
    expect is_bad(post_changed_valley(ann, it => it.lines[3].limit_mw = -20), "lines[3].limit_mw")
  })
}

test "a grid outlasts a crash" {
  with_server(() => {
    ann = sign_up("ann")
    entered = post_grid(ann, valley)
    kill()
    start([])
    expect ann.get("/grids/{entered.text_at("id")}").body == entered.body
    expect ann.get("/grids").text_at("grids.0.name") == "Valley"
  })
}

test "a member enters at most 100 grids" {
  with_server(() => {
    ann = sign_up("ann")
    for _ in 0..100 { expect post_grid(ann, valley).status() == 201 }
    expect post_grid(ann, valley).text_at("error") == "quota"
  })
}

test "a member's grids come in pages of 100, each once" {
  on_three_lines((ann, path) => {
    cy = add_planner(ann, path, "cy")
    paths = List.filled_by(100, _ => enter(cy, ladder(3))) + [copy path]
    first = cy.get("/grids")
    second = cy.get("/grids?from={first.text_at("next").percent_encode()}")
    expect first.int_at("grids.size") == 100 and second.int_at("grids.size") == 1
    expect second.json_at("next") == "null"

    ids = ids_at(first, "grids") + ids_at(second, "grids")
    expect ids.map(id => "/grids/{id}").sorted() == paths.sorted()
  })
}

test "a grid's name has up to 60 characters, and isn't blank" {
  with_server(() => {
    ann = sign_up("ann")
    expect post_grid(ann, GridBody { ..ladder(3), name: "é".repeat(60) }).status() == 201
    expect is_bad(post_grid(ann, GridBody { ..ladder(3), name: "é".repeat(61) }), "name")
    expect is_bad(post_grid(ann, GridBody { ..ladder(3), name: "  " }), "name")
  })
}

fn junctions_in_a_row(count: Size) -> GridBody {
  GridBody {
    junctions: up_to(count).map(at => "{at}"),
    lines: up_to(count - 1).map(i => LineBody { name: "{i}", from: "{i}", to: "{i + 1}" }),
  }
}

fn lines_side_by_side(count: Size) -> GridBody {
  GridBody { junctions: ["dam", "town"], lines: up_to(count).map(i => LineBody { name: "{i}" }) }
}

test "a grid has up to 60 junctions and 120 lines" {
  with_server(() => {
    ann = sign_up("ann")
    expect post_grid(ann, junctions_in_a_row(60)).status() == 201
    expect is_bad(post_grid(ann, junctions_in_a_row(61)), "junctions")
    expect post_grid(ann, lines_side_by_side(120)).status() == 201
    expect is_bad(post_grid(ann, lines_side_by_side(121)), "lines")
  })
}

test "a grid's body has up to 262,144 bytes" {
  with_server(() => {
    (ann, body) = (sign_up("ann"), json.encode(ladder(3)))
    expect ann.post("/grids", body.pad_end(262_145)).status() == 413
    expect ann.post("/grids", body.pad_end(262_144)).status() == 201
  })
}
