// Entering grids, and reading them back.
import server/scenarios { Reply, TestClient, anonymous, kill, start }
import ./support/bodies { GridBody, valley }
import ./support/replies { is_bad }
import ./support/requests { post_grid, sign_up }
import ./support/set_ups { with_server }

with scenarios

test "a member enters a grid" {
  with_server(() => {
    expect post_grid(anonymous(), valley).status() == 401
    entered = post_grid(sign_up("ann"), valley)
    expect entered.status() == 201
    expect entered.json_at("lines.3")
      == `{"name":"spur","from":"town","to":"farm","reactance":2.500,"limit_mw":20.000}`
  })
}

fn post_changed_valley(member: TestClient, change: fn(edit GridBody)) -> Reply {
  var changed = copy valley
  change(edit changed)
  post_grid(member, changed)
}

test "a grid that makes no sense is refused" {
  with_server(() => {
    ann = sign_up("ann")
    expect is_bad(post_changed_valley(ann, it => it.junctions.push("dam")), "junctions[3]")
    expect is_bad(post_changed_valley(ann, it => it.junctions.push("island")), "lines")
    expect is_bad(post_changed_valley(ann, it => it.lines[1].name = "north"), "lines[1]")
    expect is_bad(post_changed_valley(ann, it => it.lines[2].from = "city"), "lines[2].from")
    expect is_bad(post_changed_valley(ann, it => it.lines[3].to = "town"), "lines[3]")
    expect is_bad(post_changed_valley(ann, it => it.lines[3].reactance = 0), "lines[3].reactance")
    expect is_bad(post_changed_valley(ann, it => it.lines[3].limit_mw = -20), "lines[3].limit_mw")
  })
}

test "a grid outlasts a crash" {
  with_server(() => {
    ann = sign_up("ann")
    entered = post_grid(ann, valley)
    kill()
    start([])
    expect ann.get("/grids/{entered.text_at("id")}").body == entered.body
    expect ann.get("/grids").text_at("grids.0.name") == "Valley"
  })
}

test "a member enters at most 100 grids" {
  with_server(() => {
    ann = sign_up("ann")
    for _ in 0..100 { expect post_grid(ann, valley).status() == 201 }
    expect post_grid(ann, valley).text_at("error") == "quota"
  })
}
