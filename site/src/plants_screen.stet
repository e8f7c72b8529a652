// The lab's plant types.
import ../../src/plants
import ./shell { Shell }

view PlantsScreen() at "/" in Shell {
  live plant_types = await Server.plants.list()

  <header>
    <h1>"Plant types"</h1>
  </header>
  <ul class="list">
    for plant in @plant_types { <li>{plant.details.name}</li> }
  </ul>
}
