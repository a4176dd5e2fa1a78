// The routes by which staff publish the catalog, and the application reads it.
import error
import server/http { Request, Response, SignedIn, Staff }
import server/verbs { Verbs }
import ./catalog { AddOn, PlanVersion, Version }
import ./ids { Id }
import ./state { database, write_catalog }

pub fn add_routes(edit router: http.Router<Text>) {
  // allow(mass-assignment): staff set every field of what they publish.
  router.write("PUT /plans/:plan/versions/:version", publish_plan)
  router.read("GET /plans/:plan/versions/:version", show_plan)

  // allow(mass-assignment): staff set every field of what they publish.
  router.write("PUT /add-ons/:add_on", publish_add_on)
  router.read("GET /add-ons/:add_on", show_add_on)
}

fn publish_plan(
  caller: Staff<Text>,
  request: Request,
  plan: Id,
  version: Version,
  new: PlanVersion,
) -> Response {
  write_catalog(request, caller, state => {
    if state.plans.get((plan, version)) is some(published) {
      if published != new { fail already_published() }
      return http.json_of(200, new)
    }

    state.plans.insert((plan, version), new)
    http.json_of(201, new)
  })
}

fn show_plan(_: SignedIn<Text>, request: Request, plan: Id, version: Version) -> PlanVersion {
  error.found(database.read(request, state => state.plans.get((plan, version))))
}

fn publish_add_on(caller: Staff<Text>, request: Request, add_on: Id, new: AddOn) -> Response {
  write_catalog(request, caller, state => {
    if state.add_ons.get(add_on) is some(published) {
      if published != new { fail already_published() }
      return http.json_of(200, new)
    }

    state.add_ons.insert(add_on, new)
    http.json_of(201, new)
  })
}

fn show_add_on(_: SignedIn<Text>, request: Request, add_on: Id) -> AddOn {
  error.found(database.read(request, state => state.add_ons.get(add_on)))
}

fn already_published() -> error.Error {
  error.conflict("What's published can't change. Publish a new one.", code: "already_published")
}
