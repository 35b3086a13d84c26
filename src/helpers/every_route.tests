// Calls every route that the server has, including any that's added later. two_worlds can't make up
// a quarter or a scale, so without this it would leave out the routes that take one.
import server/scenarios
import server/scenarios { Reply, TestClient }

// A parameter's name, and the values to try for it, as JSON.
pub data Argument { name: Text, values: List<Text> }

// The first would end the scene's session, and the second is a stream.
const skipped: [Str] = ["/_calls/sign_out", "/_calls/live"]

// Each client sends each route every combination of the arguments that it takes. The test fails if
// a route needs one that isn't here. The first client has to be signed in.
pub fn call_every_route(clients: [TestClient], arguments: [Argument]) {
  for (method, path) in scenarios.served_routes() {
    if method != "POST" or skipped.has(path) { continue }
    for fields in combinations(taken_by(clients[0], path, arguments)) {
      for client in clients {
        reply = post(client, path, fields)
        if is_unreadable(reply) {
          panic("{path} needs another argument. {reply.text_at("message")}")
        }
      }
    }
  }
}

// A route names an argument that it doesn't take, so this leaves those out until none is left.
fn taken_by(client: TestClient, path: Str, arguments: [Argument]) -> List<Argument> {
  var taken: List<Argument> = arguments
  loop {
    reply = post(client, path, taken.map(it => field(it.name, it.values[0])))
    if not reply.contains(`"code":"unknown_name"`) { break }
    unknown = taken.find_where(it => it.name == reply.text_at("field"))
    _ = taken.remove(unknown else panic("{path}: {reply.text_at("message")}"))
  }

  // A route that seems to take them all has read none, as when it's only for `Staff`.
  if taken.size == arguments.size { [] } else { taken }
}

fn combinations(arguments: [Argument]) -> List<List<Text>> {
  first = arguments.first() else return [[]]
  combinations(arguments[1..])
    .flat_map(rest => { first.values.map(value => [field(first.name, value)] + rest) })
}

fn field(name: Str, value: Str) -> Text { "\"{name}\":{value}" }

fn post(client: TestClient, path: Str, fields: [Text]) -> Reply {
  client.post(path, "\{{fields.join(",")}}")
}

// Whether the call was refused for the shape of its arguments, and so never ran.
fn is_unreadable(reply: Reply) -> Bool {
  reply.status() == 400
    and reply.contains(`"field":`)
    and reply.text_at("message").starts_with("{reply.text_at("field")}: ")
}
