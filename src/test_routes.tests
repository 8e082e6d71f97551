// No real route can vary a recipe or load just one mural, so this serves them all beside some that
// can.
import settings
import server/backend { Staff }
import server/built_page
import server/http
import server/saved_state
import server/scenarios
import server/verbs { Verbs }
import ../share/paint { Paint }
import ./mail_settings
import ./main { test_settings }
import ./mural { Mural }
import ./murals/sketch { mix }
import ./murals/town
import ./murals/train
import ./people
import ./routes
import ./state { database }

pub fn play_with_test_routes(scene: fn()) {
  scenarios.run(main, settings: test_settings().map(it => it[..]), scene)
}

// Under any other name, its runs would share one limit on how often an address is mailed.
fn main() {
  page = built_page.load()
  with saved_state.Store = database.open(state.store_options),
      settings.Given = settings.give(mail_settings.mailing()) {
    people.add_first_admin()
    http.serve(
      "127.0.0.1",
      scenarios.port,
      routes.config(),
      routes.identify,
      backend.error_response,
      store: database.upkeep(),
      router => {
        routes.add(edit router)
        router.write("POST /train/:version", load_train)
        router.write("POST /mural/:id", load_one)
        router.public_page("GET /*", page)
      },
    )
  }
}

fn load_train(staff: Staff, version: Str, request: http.Request) -> http.Response {
  var loaded = train.mural()
  if version == "remixed" {
    loaded.design.paints[0] = Paint {
      ..mix("Haze", 0, [(:green, 3)], 5, coats: 4),
      color: loaded.design.paints[0].color,
    }
  }

  save(staff, request, "train", loaded)
}

fn load_one(staff: Staff, id: Str, request: http.Request) -> http.Response {
  (_, loaded) = town.murals().first_where(it => it.0 == id) else return http.empty(404)
  save(staff, request, id, loaded)
}

fn save(staff: Staff, request: http.Request, id: Str, loaded: Mural) -> http.Response {
  database.write(request, staff, (db, _) => {
    if not db.murals.has(id) { db.murals.insert(id, loaded) }
    http.empty(204)
  })
}
