// The catalog that the scenes share, the customers that they start from, and their clock.
import server/scenarios { checkpoint, move_clock, wait }
import ../main { with_server }
import ./client { events, join, prefer, register, running, staff, use_at }

with scenarios

pub const pro = `{"plan":"pro","version":1}`
pub const trio = `{"plan":"trio","version":1}`
pub const duo = `{"plan":"duo","version":1}`
pub const pair = `{"plan":"pair","version":1}`
pub const free = `{"plan":"free","version":1}`
pub const pro_and_extra = `{"plan":"pro","version":1,"add_ons":{"extra":1}}`
pub const free_and_extra = `{"plan":"free","version":1,"add_ons":{"extra":1}}`

pub const pro_plan = `{"limits":{"projects":10,"automations":10}}`

// Customers who joined before 2020 keep a second project.
const free_plan = `{"limits":{"projects":1,"automations":1},`
  + `"kept_limits":[{"joined_before":"2020-01-01T00:00:00Z","limits":{"projects":2}}]}`

fn publish_catalog() {
  for (path, body) in [
    ("/plans/pro/versions/1", pro_plan),
    ("/plans/trio/versions/1", `{"limits":{"projects":3,"automations":3,"integrations":null}}`),
    ("/plans/duo/versions/1", `{"limits":{"projects":2,"automations":1}}`),
    ("/plans/pair/versions/1", `{"limits":{"projects":2,"automations":1}}`),
    ("/plans/free/versions/1", free_plan),
    ("/add-ons/extra", `{"adds":{"projects":1}}`),
  ] {
    expect staff().put(path, body).status() == 201
  }
}

// Runs a scene with the catalog, and the customer "acme", who has that subscription and projects.
pub fn with_acme(subscription: Str, projects: [Text], scene: fn()) {
  with_server(() => {
    publish_catalog()
    expect join("acme", 2026, subscription).status() == 201
    for id in projects { expect register(id, :project).status() == 200 }
    scene()
  })
}

// "acme" is on "pro", with the projects and then the automation "digest", which depends on "blog".
// All of that is running, its favorite is "shop", and the feed is empty.
pub fn with_digest(projects: [Text], scene: fn()) {
  with_acme(pro, projects, () => {
    _ = register("digest", :automation, ["blog"])
    expect prefer(["shop"]).status() == 200
    expect running() == projects + ["digest"] and events().is_empty()
    scene()
  })
}

pub const whole_workspace: List<Text> = ["blog", "shop", "slack", "alerts", "digest"]

// Gives "acme" five resources, which all fit in "trio". Only "shop" has been used.
pub fn with_workspace(scene: fn()) {
  with_acme(trio, ["blog", "shop"], () => {
    _ = register("slack", :integration)
    _ = register("alerts", :automation, ["shop", "slack"])
    _ = register("digest", :automation, ["blog"])
    _ = use_at("shop", "2026-06-01T00:00:00Z")
    scene()
  })
}

pub fn server_time() -> Moment { Moment.from_ms(checkpoint().at) }

// Moves the clock while the jobs are asleep, so that the next requests come before they notice.
pub fn skip_unnoticed(time: Duration) {
  wait(200ms)
  move_clock(time)
}
