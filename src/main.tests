// The tests in scenes/ run the real server on a simulated network, disk and clock. They start it
// through this file, since only this one can name `main`.
import server/scenarios
import ./scenes/client { app_token, staff_token }

with scenarios

pub fn with_server(scene: fn()) {
  scenarios.run(
    main,
    settings: ["STAFF_TOKENS=pat:{staff_token}", "APP_TOKENS=app:{app_token}"],
    scene,
  )
}
