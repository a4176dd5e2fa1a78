// Adding and removing customers, and the limits that they get.
import server/scenarios { anonymous }
import ./client { app, ids_in, join, preview, register, staff }
import ./setup { free, trio, with_acme, with_workspace }

with scenarios

test "a customer's limits come from their plan, when they joined and their add-ons" {
  with_acme(trio, [], () => {
    expect join("new", 2020, free).int_at("limits.projects") == 1
    expect join("old", 2019, free).int_at("limits.projects") == 2
    expect staff().put("/add-ons/pack", `{"adds":{"projects":5}}`).status() == 201
    _ = join("big", 2019, `{"plan":"free","version":1,"add_ons":{"pack":2}}`)
    expect app().get("/customers/big").int_at("limits.projects") == 12
  })
}

test "a subscription has to be one that the catalog can give" {
  with_acme(trio, [], () => {
    for (subscription, code) in [
      (`{"plan":"trio","version":2}`, "unknown_plan"),
      (`{"plan":"trio","version":1,"add_ons":{"x":1}}`, "unknown_add_on"),
      (`{"plan":"trio","version":1,"add_ons":{"extra":1000000000}}`, "limit_too_large"),
    ] {
      reply = join("bad", 2026, subscription)
      expect reply.status() == 422 and reply.text_at("error") == code
    }

    expect join("bad", 2026, `{"plan":"trio","version":1,"add_ons":{"extra":0}}`).status() == 400
    expect app().get("/customers/bad").status() == 404
  })
}

test "a customer can't be replaced, but can be removed" {
  with_acme(trio, [], () => {
    expect join("acme", 2026, trio).status() == 200
    expect join("acme", 2019, trio).status() == 409
    expect join("acme", 2026, free).status() == 409
    expect anonymous().get("/customers/acme").status() == 401
    expect app().delete("/customers/acme").status() == 204
    expect app().delete("/customers/acme").status() == 404
  })
}

test "a customer's uses are removed with them" {
  with_workspace(() => {
    _ = app().delete("/customers/acme")
    _ = join("acme", 2026, trio)
    for id in ["blog", "shop"] { _ = register(id, :project) }
    expect ids_in(preview(free), "pauses") == ["shop"]
  })
}

test "customers don't share resources" {
  with_acme(trio, ["site"], () => {
    _ = join("acme2", 2026, trio)
    expect app().get("/customers/acme2/resources/site").status() == 404
    expect register("job", :automation, ["site"], "acme2").status() == 422
  })
}
