const contest_json = """
  \{"seats": 1, "rule": \{"type": "majority"}, "candidates": ["Ann", "Bo"], "methods": ["mail"],
   "precincts": \{"North": \{}}}
  """

const report_json =
  `{"type":"report","contest":"Mayor","precinct":"North","revision":1,"ballots":9,`
    + `"votes":{"Ann":6,"Bo":3}}`

const estimate_json =
  `{"type":"estimate","contest":"Mayor","method":"mail","revision":1,"lower":0,"upper":2}`

fn setup_json() -> Text {
  `{"margins": {"lead_votes": 0}, "contests": {"Mayor": `
    + contest_json
    + `, "Clerk": `
    + contest_json
    + "}}"
}

fn new_desk() -> Desk { Desk(read_setup(setup_json())) }

test "updates reach their own contest, and no other" {
  var desk = new_desk()
  for line in [report_json, estimate_json] { desk.apply(read_update(line)) }
  expect desk.assess("Mayor").status == :won
  expect desk.assess("Clerk").status == :held
  expect desk.assess_all().keys() == ["Mayor", "Clerk"]
}

test "a finished line reaches its own contest, and no other" {
  var desk = new_desk()
  for line in [report_json, report_json.replace("Mayor", "Clerk")] { desk.apply(read_update(line)) }
  desk.apply(read_update(`{"type":"finished","contest":"Clerk","precinct":"North","revision":1}`))
  expect desk.returns("Clerk").report("North") is :current(1, Report { final: true, .. })
  expect desk.returns("Mayor").report("North") is :current(1, Report { final: false, .. })
}

test "a contest has to be in the setup" {
  var desk = new_desk()
  expect desk.assess("Judge") fails Unknown.contest("Judge")
  expect desk.apply(read_update(report_json.replace("Mayor", "Judge"))) fails Unknown.contest(
    "Judge"
  )
}

test "a setup that could be misread is refused" {
  (good, bad) = each(
    (`"lead_votes": 0`, `"lead_vote": 0`),
    (`"lead_votes": 0`, `"lead_percent": 0.125`),
    (`"lead_votes": 0`, `"lead_percent": 101`),
    (`"lead_votes": 0`, `"turnout_percent": 40.125`),
    (`"seats": 1`, `"seats": 0`),
    (`"majority"`, `"ranked"`),
    (`"majority"`, `"majority", "percnt": 60`),
    (`"majority"`, `"plurality", "percent": 60`),
    (`"Bo"`, `"Ann"`),
    (`"Clerk"`, `"Mayor"`),
    (`["mail"]`, `[]`),
    (`"North": {}`, `"North": {}, "North": {}`),
  )
  expect read_setup(setup_json().replace(good, bad)) fails json.Error { .. }
}

test "an update that could be misread is refused" {
  (good, bad) = each(
    (`"Ann":6`, `"Ann":-6`),
    (`"Ann":6`, `"Ann":5.5`),
    (`"Ann":6`, `"Ann":10000000001`),
    (`"Ann":6`, `"Ann":6,"Ann":1`),
    (`"revision":1,`, ""),
  )
  expect read_update(report_json.replace(good, bad)) fails json.Error { .. }
}
