// The pollen diagram, drawn as analysts know it: depth runs down the page, each plant has a column,
// and the zones cross them all.
import ../../../share/ages
import ../../../share/botany { Group }
import ../../../share/depths { Depth }
import ../../../share/levels { Level }
import ../../../src/diagrams { Diagram }
import ../../../src/sampling { Gap }
import ../../../src/zoning { Zone }
import ../zone_facts
import ./columns { GroupStack, Heading, Labels, Mud, PlantCurve, Ruler, Totals }
import ./marks { Marks }
import ./readout { Readout }
import ./scales { Scales }
import ./shapes

pub view PollenDiagram(diagram: Diagram, is_by_age: Bool, on.pick: Depth, children: view()) {
  live by_age = if is_by_age { some(diagram.chronology) } else { none }
  live at = Scales(diagram.levels, diagram.plant_types.size, diagram.minimum, by_age: @by_age)
  live drawn = diagram.levels.filter(level => @at.axis.draws(level.depth))
  live longest_name = diagram.plant_types.map(plant => plant.details.name.char_count()).max() else 0
  live headroom = F64(max(92, 20 + 5 * @longest_name))
  live left = if diagram.chronology.has_dates() { scales.ages_x - scales.ages_width } else { 0.0 }
  live width = @at.width() - @left

  <figure class="card">
    children()
    if is_by_age {
      left_out = diagram.levels.size - @drawn.size
      <p class="muted left-out" role="status">
        "{left_out.with_noun("undated depth is", "undated depths are")} left out of this drawing."
      </p>
    }
    if not @drawn.is_empty() {
      <div class="scroller" tabindex="0" role="group" aria-label="Pollen diagram">
        <svg
          viewBox="{@left} {-@headroom} {@width} {@headroom + @at.axis.bottom() + 32.0}"
          style.min-width="{@width * 0.85}px"
          role="img"
          aria-label="Each plant's share down the core. The Counts tab has the same figures."
        >
          if diagram.sharpest_change is some(gap) { <ChangeBand at={@at} gap={gap}/> }
          <Columns at={@at} diagram={diagram} drawn={@drawn}/>
          <Zones at={@at} zones={diagram.zoning.zones} drawn={@drawn}/>
          <Readout
            at={@at}
            levels={@drawn}
            chronology={diagram.chronology}
            on.pick={on.pick(value)}
          />
        </svg>
      </div>
      <Legend diagram={diagram}/>
    }
  </figure>
}

view Columns(at: Scales, diagram: Diagram, drawn: List<Level>) {
  live remaining = drawn.filter(level => level.reaches(diagram.minimum))
  live thin = drawn.filter(level => not level.reaches(diagram.minimum))
  live by_group = diagram.by_group.filter(level => at.axis.draws(level.depth))
  live merged = diagram.levels.filter(level => level.reaches(diagram.minimum))
  live labels = Marks(at.axis, drawn, diagram.chronology)

  if diagram.chronology.has_dates() {
    <Labels class="age-labels" x={scales.ages_x} heading={ages.heading} marks={@labels.ages}/>
    <line
      class="age-rule"
      x1={scales.ages_x}
      x2={scales.ages_x}
      y1={scales.top}
      y2={at.axis.bottom()}
    />
  }
  <Labels class="depth-labels" x={scales.core_x} heading="Depth (cm)" marks={@labels.depths}/>
  <Mud axis={at.axis} levels={drawn} minimum={diagram.minimum}/>
  <g class="summary">
    <GroupStack axis={at.axis} column={at.summary} by_group={@by_group}/>
    <Heading x={at.summary.left + 20.0}>"By group"</Heading>
    <Ruler axis={at.axis} column={at.summary} unit="%"/>
  </g>
  <g>
    for i, plant in diagram.plant_types {
      column = at.plants.get(i) else continue
      <PlantCurve
        axis={at.axis}
        column={column}
        plant={plant}
        index={i}
        remaining={@remaining}
        thin={@thin}
      />
    }
  </g>
  <Totals axis={at.axis} column={at.totals} levels={drawn} minimum={diagram.minimum}/>
  <Heading x={at.tree.left + 10.0}>"Order of merging"</Heading>
  <path class="tree" d={shapes.tree(@merged, diagram.zoning.merges, at.axis, at.tree)}/>
}

view Zones(at: Scales, zones: List<Zone>, drawn: List<Level>) {
  (first, last) = (depths.fine(drawn[0].depth), depths.fine(drawn[drawn.size - 1].depth))

  <Heading x={at.zones.left + 8.0}>"Zone"</Heading>
  for i in 0..zones.size {
    edges = zone_facts.edges(zones, i)
    if edges.bottom < first or edges.top > last { continue }
    band = at.axis.band(edges.top, edges.bottom)
    height = band.bottom - band.top

    <g class="zone" class.shaded={i % 2 == 0}>
      <rect x={at.zones.left} y={band.top} width={at.zones.width} height={height}/>
      if height >= 11.0 {
        <text x={at.zones.x(0.5)} y={band.top + height / 2.0}>"{zone_facts.number(zones, i)}"</text>
      }
      if i > 0 and edges.top >= first {
        <line x1={at.summary.left} x2={at.zones.right()} y1={band.top} y2={band.top}/>
      }
    </g>
  }
}

view ChangeBand(at: Scales, gap: Gap) {
  top = at.axis.place(depths.fine(gap.upper)) else return
  bottom = at.axis.place(depths.fine(gap.lower)) else return

  <rect
    class="change"
    x={scales.core_x}
    y={top}
    width={at.tree.right() - scales.core_x}
    height={bottom - top}
  />
}

view Legend(diagram: Diagram) {
  <figcaption class="row">
    for group in Group.all
        if diagram.plant_types.any(plant => plant.details.group == group)
        key group {
      <span class="key group-{group.name}">{group.label}</span>
    }
    <span class="key outside-key">"Outside the total"</span>
    <span class="key magnified-key">"Rare plant × {columns.magnification}"</span>
    <span class="key ring-key">"Below the minimum"</span>
    <span class="key beyond-key">"Below the minimum, and beyond the column's end"</span>
    <span class="key change-key">"Greatest change"</span>
  </figcaption>
}
