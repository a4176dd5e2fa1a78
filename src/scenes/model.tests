// Runs generated requests, and judges the replies by a plain model of the words of SPEC.md. The
// model is written apart from the code on purpose, and mustn't call it.
import json
import server/scenarios { Reply, kill, start }
import ../limits { Kind }
import ./client {
  Listed, acme_booking, acme_resources, app, book, events, ids_in, join, keeping, paused, prefer,
  preview, register, register_all, running, saved_favorites, staff, subscribe,
}
import ./setup { server_time, skip_unnoticed, trio, with_acme }

with scenarios

// There are seven resources, of which 0, 3 and 6 are projects, so that limits and dependencies
// often get in the way.
type Slot = Int where 0 <= it <= 6
type Slots = List<Slot> where it.size <= 2
type Room = Int where 0 <= it <= 2
type Rooms = [Room; 3]  // a limit for each kind

// Resources, with what each depends on, or none to leave that out.
type Batch = List<(Slot, Slots?)> where 1 <= it.size <= 3

// A plan version, and the add-ons that go with it. A cap of none is unlimited.
type Caps = [Room?; 3]
type Cutoff = before_joining | at_joining | after_joining
type KeptCaps = List<(Cutoff, Caps)> where it.size <= 2
type AddOns = List<(Caps, Room)> where it.size <= 2  // what each adds, and how many are bought
data Offer { plan: Caps, kept: KeptCaps = [], add_ons: AddOns = [] }

// What may happen between a downgrade and going straight back.
type Meanwhile =
  | use(Slot)
  | resubscribe
  | reregister(Slot)
  | mention(Slot)
  | look(Rooms)
  | book(Rooms)
  | cancel
  | be_refused
  | crash

type Meanwhiles = List<Meanwhile> where it.size <= 3

type Action =
  | put(Batch)
  | drop(Slot)
  | use(Slot)
  | favor(Slots)
  | move(Rooms)
  | move_keeping(Rooms, Slots)
  | buy(Offer)
  | visit(Rooms, Meanwhiles)
  | book(Offer)
  | cancel
  | pass_an_hour(is_down: Bool)
  | leave_and_rejoin

type Actions = List<Action> where it.size <= 10

const unlimited = 1_000

// How things stood before a downgrade.
data WayBack { subscription: Text, rooms: [Int; 3], active: List<Text> }

data Model {
  needs: Map<Text, List<Text>> = Map(),
  favorites: List<Text> = [],
  rooms: [Int; 3] = [3, 3, unlimited],  // as on the plan "trio"
  subscription: Text = trio,
  way_back: WayBack? = none,
  published: Int = 0,
  booking: (Text, [Int; 3])? = none,  // a subscription that's due within an hour, and its limits
  last_seq: Int = 0,
}

fn kind_of(id: Str) -> Int { (id.to_int() else panic("ids are slots")) % 3 }

fn Model.has_room_for(self, ids: [Text]) -> Bool {
  [0, 1, 2].all(kind => ids.count(id => kind_of(id) == kind) <= @rooms[kind])
}

fn Model.allows(self, active: [Text]) -> Bool {
  @has_room_for(active) and active.all(id => @needs[id].all(need => active.has(need)))
}

fn Model.allowed_sets(self) -> List<List<Text>> {
  var sets: List<List<Text>> = [[]]
  for id, _ in @needs { sets += sets.map(set => set + [id]) }
  sets.filter(set => @allows(set))
}

fn has_all(set: [Text], wanted: [Text]) -> Bool { wanted.all(id => set.has(id)) }

fn Model.could_run(self, wanted: [Text]) -> Bool {
  @allowed_sets().any(set => has_all(set, wanted))
}

// The favorites get the room that's left by those that are `protected`.
fn Model.expect_favorites_honored(self, protected: [Text] = []) {
  active = running()
  for at, favorite in @favorites {
    earlier = @favorites[..at].filter(id => active.has(id))
    expect active.has(favorite) == @could_run(protected + earlier + [favorite])
  }
}

// What was running makes way only for the limits and the favorites.
fn Model.expect_running_spared(self, before: [Text]) {
  active = running()
  staying = active.filter(id => before.has(id) or @favorites.has(id))
  for id in before { expect active.has(id) or not @could_run(staying + [id]) }
}

// The application pauses and restores just what a reply lists. A new resource counts as running.
fn Model.expect_change_shown(edit self, reply: Reply, cause: Str, was_paused: [Text]) {
  expect ids_in(reply, "pauses") == paused().filter(id => not was_paused.has(id))
  expect ids_in(reply, "restores") == running().filter(id => was_paused.has(id))
  @expect_change_recorded(cause, was_paused)
}

fn Model.expect_change_recorded(edit self, cause: Str, was_paused: [Text]) {
  pauses = paused().filter(id => not was_paused.has(id)).join(",")
  restores = running().filter(id => was_paused.has(id)).join(",")
  owned = running() + paused()
  removed = was_paused.filter(id => not owned.has(id)).join(",")
  recorded = events("?after={@last_seq}")
  if cause != "booking" and pauses.is_empty() and restores.is_empty() and removed.is_empty() {
    expect recorded.is_empty()
    return
  }

  @last_seq += 1
  line = "{@last_seq} acme {cause} -[{pauses}] +[{restores}] x[{removed}]"
  expect recorded == [line.trim_suffix(" x[]")]
}

fn Model.put(edit self, batch: Batch) {
  resources = batch.map(((slot, needs)) => Listed {
    id: "{slot}",
    kind: Kind.all[slot % 3],
    depends_on: needs.map(sent => sent.map(need => "{need}")),
  })

  listed = resources.map(resource => copy resource.id)
  is_valid = Set.of(listed).size == listed.size
    and resources.all(
      resource => (resource.depends_on else []).all(id => listed.has(id) or @needs.has(id))
    )
  is_mere_mention =
    resources.all(resource => resource.depends_on is none and @needs.has(resource.id))
  (before, was_paused) = (running(), paused())
  reply = register_all(resources)
  expect reply.status() == if is_valid { 200 } else { 422 }
  if is_valid {
    @expect_change_shown(reply, "registration", was_paused)
    for resource in resources {
      if resource.depends_on is none and @needs.has(resource.id) { continue }
      needs = resource.depends_on else []
      if @needs.get(resource.id).map(ids => Set.of(ids)) != Set.of(needs) { @way_back = none }
      @needs[resource.id] = needs
    }
  }

  if is_mere_mention { expect running() == before }
  @expect_no_needless_pause(before, running())
}

fn Model.expect_no_needless_pause(self, before: [Text], after: [Text]) {
  stayed = before.filter(id => after.has(id))
  for id in before { expect after.has(id) or not @could_run(stayed + [id]) }

  // The sets that have room while all that was running holds its place. The running resources of
  // one that can't take in any more of them have to have stayed.
  roomy = @allowed_sets().filter(set => @has_room_for(set + before.filter(id => not set.has(id))))
  expect roomy.any(kept => {
    has_all(stayed, kept.filter(id => before.has(id)))
      and roomy.all(
        set => not has_all(set, kept) or has_all(kept, set.filter(id => before.has(id)))
      )
  })
}

fn limits_json(caps: Caps) -> Text {
  fields = [0, 1, 2].map(kind => {
    count = caps[kind].map(room => "{room}") else "null"
    "\"{Kind.all[kind].name}s\":{count}"
  })

  "\{" + fields.join(",") + "}"
}

// Publishes an offer under new names, and returns a subscription to it.
fn Model.publish(edit self, offer: Offer) -> Text {
  @published += 1
  kept = offer.kept.map(((cutoff, caps)) => {
    time = ["2025-12-31T23:59:59Z", "2026-01-01T00:00:00Z", "2026-01-01T00:00:01Z"][Int(cutoff)]
    `{"joined_before":"` + time + `","limits":` + limits_json(caps) + "}"
  })

  plan = `{"limits":` + limits_json(offer.plan) + `,"kept_limits":[` + kept.join(",") + "]}"
  expect staff().put("/plans/drawn/versions/{@published}", plan).status() == 201
  var bought = Map<Text, Int>()
  for at, (adds, quantity) in offer.add_ons {
    name = "drawn-{@published}-{at}"
    expect staff().put("/add-ons/{name}", `{"adds":` + limits_json(adds) + "}").status() == 201
    if quantity > 0 { bought[name] = quantity }
  }

  json.object().put("plan", "drawn").put("version", @published).put("add_ons", bought).finish()
}

fn Offer.room_for(self, kind: Int) -> Int {
  var room: Int = @plan[kind] else unlimited
  for (cutoff, caps) in @kept {
    if cutoff is :after_joining { room = max(room, caps[kind] else unlimited) }
  }

  for (adds, quantity) in @add_ons { room += (adds[kind] else unlimited) * quantity }
  min(room, unlimited)
}

fn plain_offer(rooms: Rooms) -> Offer { Offer { plan: [rooms[0], rooms[1], rooms[2]] } }

fn Model.buy(edit self, offer: Offer, favorites: List<Text>? = none) {
  subscription = @publish(offer)
  rooms = [offer.room_for(0), offer.room_for(1), offer.room_for(2)]
  @move_to(subscription, rooms, :at_once(favorites))
}

fn Model.book(edit self, offer: Offer) {
  subscription = @publish(offer)
  before = running()
  reply = book(subscription, server_time() + 1h)
  shown = preview(subscription)
  for field in ["limits", "pauses", "restores"] {
    expect reply.json_at(field) == shown.json_at(field)
  }

  expect running() == before
  @booking = (subscription, [offer.room_for(0), offer.room_for(1), offer.room_for(2)])
}

fn Model.cancel(edit self) {
  before = running()
  expect app().delete(acme_booking).status() == if @booking is none { 404 } else { 204 }
  expect running() == before
  @booking = none
}

fn pass_an_hour(is_down: Bool) {
  if is_down { kill() }
  skip_unnoticed(1h)
  if is_down { start([]) }
}

type Timing = at_once(favorites: List<Text>?) | booked(is_down: Bool)

fn Model.move_to(
  edit self,
  take subscription: Text,
  rooms: [Int; 3],
  timing: Timing = :at_once(none),
) {
  (before, was_paused) = (running(), paused())
  chosen = if timing is :at_once(favorites) { copy favorites } else { none }
  body = if chosen is some(favorites) {
    keeping(subscription, favorites)
  } else {
    copy subscription
  }

  shown = preview(body)
  expect running() == before and saved_favorites() == @favorites

  // Each offer is a new plan version, so moving to one cancels any booking.
  expect shown.contains("cancels_booking") == (@booking is not none)
  match timing {
    :at_once(_) => expect subscribe(body).body == shown.body
    :booked(is_down) => pass_an_hour(is_down)
  }

  @booking = none
  @expect_change_recorded(
    if timing is :at_once(_) { "subscription" } else { "booking" },
    was_paused,
  )
  after = running()
  expect ids_in(shown, "pauses") == before.filter(id => not after.has(id))
  expect ids_in(shown, "restores") == after.filter(id => not before.has(id))

  earlier_favorites = copy @favorites
  if chosen is some(favorites) { @favorites = favorites }
  for field in ["pauses", "restores"] {
    for at, id in ids_in(shown, field) {
      expect shown.json_at("{field}.{at}.is_favorite") == "{@favorites.has(id)}"
    }
  }

  earlier = @rooms
  left = WayBack { subscription: @subscription, rooms: earlier, active: before }
  @rooms = rooms
  @subscription = subscription
  is_downgrade = [0, 1, 2].any(kind => rooms[kind] < earlier[kind])
  if rooms == earlier and chosen is none {
    expect after == before
    return
  }

  if @way_back is some(back)
      and (if chosen is none { back.rooms == rooms } else { back.subscription == @subscription }) {
    expect after == back.active
  } else if is_downgrade or chosen is not none {
    @expect_favorites_honored()
    @expect_running_spared(before)
  } else {
    expect has_all(after, before)
    @expect_favorites_honored(before)
  }

  if rooms == earlier and @favorites == earlier_favorites and after == before { return }
  @way_back = if is_downgrade { some(left) } else { none }
}

fn Model.linger(edit self, meanwhile: Meanwhile) {
  match meanwhile {
    :use(slot) => _ = app().post("{acme_resources}/{slot}/uses", `{}`)
    :resubscribe => expect subscribe(@subscription).status() == 200
    :reregister(slot) => if @needs.get("{slot}") is some(needs) {
      expect register("{slot}", Kind.all[slot % 3], needs).status() == 200
    }
    :mention(slot) => if @needs.has("{slot}") { @put([(slot, none)]) }
    :look(rooms) => expect preview(@publish(plain_offer(rooms))).status() == 200
    :book(rooms) => @book(plain_offer(rooms))
    :cancel => @cancel()
    :be_refused => expect register("new", :project, ["unknown"]).status() == 422
    :crash => {
      kill()
      start([])
    }
  }
}

fn Model.registered(self, slots: Slots) -> List<Text> {
  Set.of(slots).map(slot => "{slot}").filter(id => @needs.has(id))
}

fn Model.act(edit self, action: Action) {
  (before, was_paused) = (running(), paused())
  match action {
    :put(batch) => @put(batch)
    :drop(slot) => {
      id = "{slot}"
      is_needed = @needs.any((other, needs) => other != id and needs.has(id))
      reply = app().delete("{acme_resources}/{id}")
      status = reply.status()
      expect status == if is_needed { 409 } else if @needs.has(id) { 200 } else { 404 }
      expect Set.of(running() + [id]).has_all(Set.of(before))
      if status == 200 {
        @expect_change_shown(reply, "removal", was_paused)
        _ = @needs.swap_remove(id)
        @way_back = none
        @favorites.retain(favorite => favorite != id)
        @expect_favorites_honored(before.filter(other => other != id))
      }
    }
    :use(slot) => {
      _ = app().post("{acme_resources}/{slot}/uses", `{}`)
      expect running() == before
    }
    :favor(slots) => {
      favorites = @registered(slots)
      reply = prefer(favorites)
      expect reply.status() == 200
      @expect_change_shown(reply, "favorites", was_paused)
      if favorites != @favorites or running() != before { @way_back = none }
      @favorites = favorites
      @expect_favorites_honored()
      @expect_running_spared(before)
    }
    :move(rooms) => @buy(plain_offer(rooms))
    :move_keeping(rooms, slots) => @buy(plain_offer(rooms), @registered(slots))
    :buy(offer) => @buy(offer)
    :book(offer) => @book(offer)
    :cancel => @cancel()
    :leave_and_rejoin => {
      expect app().delete("/customers/acme").status() == 204
      expect join("acme", 2026, @subscription).status() == 201
      @expect_change_recorded("removal", was_paused)
      @needs = Map()
      @favorites = []
      @way_back = none
      @booking = none
    }
    :pass_an_hour(is_down) => if @booking is some((subscription, rooms)) {
      @move_to(subscription, rooms, :booked(is_down))
    } else {
      pass_an_hour(is_down)
      expect running() == before
    }
    :visit(rooms, meanwhiles) => if [0, 1, 2].any(kind => rooms[kind] < @rooms[kind]) {
      (home, home_rooms) = (copy @subscription, @rooms)
      @buy(plain_offer(rooms))
      for meanwhile in meanwhiles { @linger(meanwhile) }
      @move_to(home, home_rooms)
      expect running() == before
    }
  }
}

fn texts_in(reply: Reply, field: Str) -> Set<Text> {
  Set.of(List.filled_by(reply.int_at("{field}.size"), i => reply.text_at("{field}.{i}")))
}

fn Model.expect_resource_shown(self, id: Str, active: [Text]) {
  shown = app().get("{acme_resources}/{id}")
  expect shown.text_at("kind") == Kind.all[kind_of(id)].name
  expect texts_in(shown, "depends_on") == Set.of(@needs[id])
  expect shown.json_at("is_favorite") == "{@favorites.has(id)}"
  expect shown.text_at("status") == if active.has(id) { "active" } else { "paused" }
  expect shown.contains("reason") == not active.has(id)
  if active.has(id) { return }

  expect shown.json_at("reason.at_limit") == "{not @has_room_for(active + [id])}"
  expect texts_in(shown, "reason.waits_for")
    == Set.of(@needs[id].filter(need => need != id and not active.has(need)))
}

fn Model.act_and_check(edit self, action: Action) {
  @act(action)
  @check()
}

// What's paused, according to a follower who replays the whole feed.
fn replayed_feed() -> Set<Text> {
  feed = app().get("/events?after=0")
  var followed = Set<Text>()
  for at in 0..feed.int_at("events.size") {
    followed.add_all(texts_in(feed, "events.{at}.pauses"))
    for field in ["restores", "removed"] {
      followed = followed.difference(texts_in(feed, "events.{at}.{field}"))
    }
  }

  followed
}

fn Model.check(self) {
  expect replayed_feed() == Set.of(paused())
  active = running()
  customer = app().get("/customers/acme")
  expect customer.json_at("favorites") == json.encode(@favorites)
  expect customer.contains("booking") == (@booking is not none)
  expect events("?after={@last_seq}").is_empty()
  for id, _ in @needs { @expect_resource_shown(id, active) }
  for kind, room in @rooms {
    expect customer.int_at("usage.{Kind.all[kind].name}s")
      == active.count(id => kind_of(id) == kind)
    expect customer.json_at("limits.{Kind.all[kind].name}s")
      == if room == unlimited { "null" } else { "{room}" }
  }

  expect @allows(active)
  expect @needs.all((id, _) => active.has(id) or not @could_run(active + [id]))
}

test "the rules hold after any requests" (needs: [Slots; 7], rooms: Rooms, actions: Actions) {
  set_time_limit(5m)
  with_acme(trio, [], () => {
    var model = Model {}
    for slot in 0..7 { model.put([(slot, [])]) }
    for slot in 0..7 { model.put([(slot, needs[slot])]) }
    model.act_and_check(:move(rooms))
    model.expect_favorites_honored()
    for action in actions { model.act_and_check(action) }

    model.act_and_check(:pass_an_hour(is_down: false))

    // A drawn batch seldom leaves out the dependencies of a resource that has some.
    for slot in 0..7 { model.act_and_check(:put([(slot, none)])) }
  })
}

test "a booked change is like an immediate one, whatever happens before its time" (
  needs: [Slots; 7],
  rooms: Rooms,
  booked: Offer,
  meanwhile: Action,
  is_down: Bool,
) {
  set_time_limit(5m)
  with_acme(trio, [], () => {
    var model = Model {}
    for slot in 0..7 { model.put([(slot, [])]) }
    for slot in 0..7 { model.put([(slot, needs[slot])]) }
    model.act(:move(rooms))
    for action in [Action.book(booked), meanwhile, :pass_an_hour(is_down)] {
      model.act_and_check(action)
    }

    // If that was a downgrade, this goes straight back.
    model.act_and_check(:book(plain_offer(rooms)))
    model.act_and_check(:pass_an_hour(is_down))
  })
}

// Ways to get the limits of an earlier subscription again.
type Return = very_same | other_plan | other_version | other_add_ons

// Returns a subscription with the limits of `home`, which is to a plain offer of those `rooms`.
fn Model.publish_return(edit self, way: Return, home: Str, rooms: Rooms) -> Text {
  match way {
    :very_same => home
    :other_plan => {
      version = json.parse(home).at("version").int()
      plan = `{"limits":` + limits_json(plain_offer(rooms).plan) + "}"
      expect staff().put("/plans/twin/versions/{version}", plan).status() == 201
      home.replace("drawn", "twin")
    }
    :other_version => @publish(plain_offer(rooms))
    :other_add_ons => {
      expect staff().put("/add-ons/nothing", `{"adds":{}}`).status() == 201
      home.replace(`"add_ons":{}`, `"add_ons":{"nothing":1}`)
    }
  }
}

test "the rules hold when favorites come with a change, with the same limits and with the return" (
  needs: [Slots; 7],
  home: Rooms,
  away: Rooms,
  sent: [Slots?; 4],
  way: Return,
) {
  set_time_limit(5m)
  with_acme(trio, [], () => {
    var model = Model {}, first = ""
    for slot in 0..7 { model.put([(slot, [])]) }
    for slot in 0..7 { model.put([(slot, needs[slot])]) }
    for step, rooms in [home, away, away] {
      model.act_and_check(
        if sent[step] is some(slots) { :move_keeping(rooms, slots) } else { :move(rooms) }
      )

      if step == 0 { first = model.subscription }
    }

    last = model.publish_return(way, first, home)
    chosen = sent[3].map(slots => model.registered(slots))
    model.move_to(last, [home[0], home[1], home[2]], :at_once(chosen))
    model.check()
  })
}

test "a list that wants a paused resource decides on every return but the very same" {
  (way, sends_list) = (each(Return.all), each(true, false))
  with_acme(trio, [], () => {
    var model = Model {}
    model.act(:move([2, 0, 0]))
    model.act(:put([(0, []), (3, []), (6, [])]))
    home = copy model.subscription
    model.act(:move_keeping([1, 0, 0], [6]))
    last = model.publish_return(way, home, [2, 0, 0])
    model.move_to(last, [2, 0, 0], :at_once(if sends_list { some(["6"]) } else { none }))
    expect running().has("6") == (sends_list and way is not :very_same)
  })
}

test "limits are what any plan version, kept limits and add-ons give" (
  first: Offer,
  second: Offer,
) {
  with_acme(trio, [], () => {
    var model = Model {}
    for offer in [first, second] { model.act_and_check(:buy(offer)) }
  })
}

test "a favorite that needs a new project with no room is paused, and no other project is" {
  with_acme(trio, [], () => {
    var model = Model {}
    model.act_and_check(:move([2, 1, 0]))
    model.act_and_check(:put([(0, []), (3, [])]))
    model.act_and_check(:favor([0]))
    model.act_and_check(:put([(6, []), (0, [6])]))
    expect running() == ["3", "6"]

    // Now 3 needs 0, which has no room, and 6 needs a new automation, which has.
    model.act_and_check(:put([(0, [])]))
    model.act_and_check(:put([(3, [0]), (6, [1]), (1, [])]))
    expect running() == ["0", "6", "1"]
  })
}
