// A scene runs the real server on a simulated network, disk and clock. They're in src/scenes, with
// a file for each topic.
import server/scenarios

pub fn with_server(scene: fn()) {
  scenarios.run(main, settings: ["STEWARD_NAME=sam", "STEWARD_PASSWORD=sam password"], scene)
}
