// A core's diagram, and what can be read from it.
import ../../src/diagrams { Diagram }
import ./diagram/figure { PollenDiagram }

pub view DiagramTab(diagram: Diagram) {
  if diagram.levels.is_empty() {
    <p class="empty">"The diagram begins with the first slide that's counted."</p>
    return
  }

  <PollenDiagram diagram={diagram}/>
}
