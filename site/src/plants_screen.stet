// The lab's plant types.
import ../../src/plants
import ./layout { Layout }

view PlantsScreen() at "/" in Layout {
  live plant_types = await Server.plants.list()

  <header>
    <h1>"Plant types"</h1>
    <button on.click={Server.sign_out("/")}>"Sign out"</button>
  </header>
  <ul class="list">
    for plant in @plant_types { <li>{plant.details.name}</li> }
  </ul>
}
