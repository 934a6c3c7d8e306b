// These tests run the real server on a simulated network, disk and clock.
import server/scenarios { Reply, TestClient, anonymous, as_user, kill, start }

fn with_server(scene: fn()) {
  scenarios.run(main, settings: ["STEWARD_NAME=sam", "STEWARD_PASSWORD=sam password"], scene)
}

fn try_log_in(name: Str) -> Reply {
  anonymous().post("/login", "name={name}&password={name}+password", :form)
}

fn log_in(name: Str) -> TestClient { as_user(name).with_login(try_log_in(name)) }

const applications = `{"columns":["job","stage","email"],"sensitive":["email"]}`

test "a table's description is checked, and survives a crash" with scenarios {
  with_server(() => {
    sam = log_in("sam")
    expect sam.put("/tables/applications", applications).status() == 201
    for bad in [
      `{"columns":[],"sensitive":[]}`,
      `{"columns":["Email"],"sensitive":[]}`,
      `{"columns":["job"],"sensitive":["email"]}`,
      `{"columns":["job"]}`,
    ] {
      expect sam.put("/tables/applications", bad).status() == 400
    }

    kill()
    start([])
    expect sam.put("/tables/applications", applications).status() == 200
  })
}
