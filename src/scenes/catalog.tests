// Publishing plans and add-ons.
import server/scenarios { anonymous, kill, start }
import ../main { with_server }
import ./client { app, staff }

with scenarios

test "a plan version survives a crash, and can't be changed" {
  with_server(() => {
    path = "/plans/pro/versions/1"
    plan = `{"limits":{"projects":5,"automations":null}}`
    expect staff().put(path, plan).status() == 201
    kill()
    start([])
    expect staff().put(path, plan).status() == 200
    expect staff().put(path, `{"limits":{"projects":4}}`).text_at("error") == "already_published"
    expect app().get(path).json_at("limits") == `{"projects":5,"automations":null,"integrations":0}`
    expect app().get("/plans/pro/versions/2").status() == 404
  })
}

test "only staff publish a plan, and only a valid one" {
  with_server(() => {
    path = "/plans/pro/versions/1"
    expect anonymous().put(path, `{"limits":{}}`).status() == 401
    expect app().put(path, `{"limits":{}}`).status() == 403
    expect staff().put(path, `{"limits":{"projects":-1}}`).status() == 400
    expect staff().put(path, `{"limits":{"project":1}}`).status() == 400
  })
}

test "only staff publish an add-on, and it can't be changed" {
  with_server(() => {
    pack = `{"adds":{"projects":5}}`
    expect app().put("/add-ons/pack", pack).status() == 403
    expect staff().put("/add-ons/pack", pack).status() == 201
    expect staff().put("/add-ons/pack", pack).status() == 200
    expect staff().put("/add-ons/pack", `{"adds":{}}`).status() == 409
    expect app().get("/add-ons/pack").int_at("adds.projects") == 5
  })
}
