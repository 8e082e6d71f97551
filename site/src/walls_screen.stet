// The first part of the form, where a resident picks a wall.
import router
import ../../share/drawing { Wall }
import ../../src/account
import ../../src/walls
import ./layout { Shell }
import ./picture { WallCard }

// A resident starts at the form, and a painter at her review.
view Home() at "/" in Shell {
  live choices = await Server.walls.list()
  live is_painter = await Server.account.is_painter()

  task go_to_review {
    run while @is_painter

    router.replace("/review")
  }

  if not @is_painter { <WallPicker choices={@choices}/> }
}

view WallsScreen() at "/walls" in Shell {
  live choices = await Server.walls.list()

  <WallPicker choices={@choices}/>
}

view WallPicker(choices: [Wall]) {
  <title>"Report damage to a mural"</title>
  <main class="flow">
    <hgroup>
      <h1>"Report damage to a mural"</h1>
      <p>
        "Pick the wall, and then mark the damaged squares, so that the painter comes with the right colors."
      </p>
    </hgroup>
    if choices.is_empty() { <NoWalls/> }
    <NewMurals/>
    <ul class="wall-cards">
      for wall in choices { <WallCard wall={wall} href="/walls/{wall.id}"/> }
    </ul>
  </main>
}

pub view NoWalls() {
  <p class="empty">"No murals are listed yet. The town's admin adds them."</p>
}

// Offers an admin the murals that are in the code but aren't listed yet.
pub view NewMurals() {
  live is_admin = Server.account.is_admin()

  if @is_admin == true { <LoadOffer/> }
}

view LoadOffer() {
  live unloaded = Server.walls.unloaded()

  if @unloaded is some(names) and not names.is_empty() {
    <div class="card stack unloaded">
      <h2>"Ready to load"</h2>
      <ul>
        for name in names { <li>{name}</li> }
      </ul>
      <div class="row">
        <button class="primary" on.click={await Server.walls.load()}>
          "Load the town's murals"
        </button>
      </div>
    </div>
  }
}
