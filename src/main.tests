// These tests run the real server on a simulated network, disk and clock.
import server/scenarios { Reply, TestClient, anonymous, as_user }

with scenarios

fn with_server(scenario: fn()) { scenarios.run(main, scenario) }

fn sign_up(name: Str) -> TestClient {
  as_user(name).with_login(anonymous().post("/join", "name={name}&password={name}+password", :form))
}

// ## Grids

// Three equal lines carry power from the dam to the town, and a spur goes on to the farm.
const valley = """
  \{"name": "Valley", "junctions": ["dam", "town", "farm"], "lines": [
    \{"name": "north", "from": "dam", "to": "town", "reactance": 10, "limit_mw": 100},
    \{"name": "middle", "from": "dam", "to": "town", "reactance": 10, "limit_mw": 100},
    \{"name": "south", "from": "town", "to": "dam", "reactance": 10, "limit_mw": 100},
    \{"name": "spur", "from": "town", "to": "farm", "reactance": 2.5, "limit_mw": 20}]}
  """

fn is_bad(reply: Reply, field: Str) -> Bool {
  reply.status() == 400 and reply.text_at("field") == field
}

test "a member enters a grid" {
  with_server(() => {
    expect anonymous().post("/grids", valley).status() == 401
    entered = sign_up("ann").post("/grids", valley)
    expect entered.status() == 201
    expect entered.json_at("lines.3")
      == `{"name":"spur","from":"town","to":"farm","reactance":2.500,"limit_mw":20.000}`
  })
}

test "a grid that makes no sense is refused" {
  with_server(() => {
    ann = sign_up("ann")
    for (good, bad, field) in [
      (`"farm"]`, `"farm", "dam"]`, "junctions[3]"),
      (`"middle"`, `"north"`, "lines[1]"),
      (`"from": "town"`, `"from": "city"`, "lines[2].from"),
      (`"to": "farm"`, `"to": "town"`, "lines[3]"),
      ("2.5", "0", "lines[3].reactance"),
      ("20", "-20", "lines[3].limit_mw"),
    ] {
      expect is_bad(ann.post("/grids", valley.replace(good, bad)), field)
    }
  })
}
