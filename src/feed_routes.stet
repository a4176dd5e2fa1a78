// The route by which the application follows what's paused and restored.
import error
import format
import json { Json }
import server/http { Request, Response, SignedIn }
import server/verbs { Verbs }
import ./feed { Event }
import ./state { database }

pub fn add_routes(edit router: http.Router<Text>) { router.read("GET /events", list) }

type Seq = Int where it >= 0

// An empty `after` is refused, since starting again from the oldest would repeat events.
data Position { after: Seq? = none }
Position is http.Query { null_is_none = false }

data EventView { seq: Int, event: format.Flat<Event> }
data EventList is Json { events: List<EventView> }

fn list(_: SignedIn<Text>, request: Request, position: Position) -> Response {
  now = Clock.now()
  database.read(request, state => {
    page = state.feed.page(position.after, now)
      else fail error.new(410, "Some of those events are no longer kept.", code: "events_expired")
    events = page.map(((seq, event)) => EventView { seq, event: format.Flat(event) })
    http.json_of(200, EventList { events })
  })
}
