// These tests run the real server on a simulated network, disk and clock.
import server/scenarios { TestClient, anonymous, as_user, kill, start }

with scenarios

const staff_token = "staff-token-for-tests"
const app_token = "application-token-for-tests"

fn with_server(scene: fn()) {
  scenarios.run(
    main,
    settings: ["STAFF_TOKENS=pat:{staff_token}", "APP_TOKENS=app:{app_token}"],
    scene,
  )
}

fn staff() -> TestClient {
  as_user("pat").with_header("authorization", "Bearer {staff_token}")
}

fn app() -> TestClient {
  as_user("app").with_header("authorization", "Bearer {app_token}")
}

test "a plan version survives a crash, and can't be changed" {
  with_server(() => {
    path = "/plans/pro/versions/1"
    plan = `{"limits":{"projects":5,"automations":null}}`
    expect staff().put(path, plan).status() == 201
    kill()
    start([])
    expect staff().put(path, plan).status() == 200
    expect staff().put(path, `{"limits":{"projects":4}}`).text_at("error") == "already_published"
    expect app().get(path).json_at("limits") == `{"projects":5,"automations":null,"integrations":0}`
    expect app().get("/plans/pro/versions/2").status() == 404
  })
}

test "only staff publish a plan, and only a valid one" {
  with_server(() => {
    path = "/plans/pro/versions/1"
    expect anonymous().put(path, `{"limits":{}}`).status() == 401
    expect app().put(path, `{"limits":{}}`).status() == 403
    expect staff().put(path, `{"limits":{"projects":-1}}`).status() == 400
    expect staff().put(path, `{"limits":{"project":1}}`).status() == 400
  })
}

test "only staff publish an add-on, and it can't be changed" {
  with_server(() => {
    pack = `{"adds":{"projects":5}}`
    expect app().put("/add-ons/pack", pack).status() == 403
    expect staff().put("/add-ons/pack", pack).status() == 201
    expect staff().put("/add-ons/pack", pack).status() == 200
    expect staff().put("/add-ons/pack", `{"adds":{}}`).status() == 409
    expect app().get("/add-ons/pack").int_at("adds.projects") == 5
  })
}
