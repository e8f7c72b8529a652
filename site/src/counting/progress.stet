import ../../../share/depths { Depth }
import ../../../src/slides { Bench }
import ../sums
import ./entries { Row }
import ./sounds

// How near a depth is to the minimum, with this slide's grains and those that are already in.
// `slide_id` is this slide's, if it's one of those.
pub view Progress(bench: Bench, rows: List<Row>, depth: Depth?, slide_id: Text?) {
  on_this_slide = sums.in_total(entries.counts(rows), bench.plant_types)
  on_others = bench.slides
    .filter(other => other.sheet.depth == depth and other.id != slide_id)
    .sum(other => sums.in_total(other.sheet.counts, bench.plant_types))

  <Meter on_this_slide={on_this_slide} on_others={on_others} minimum={bench.minimum}/>
}

view Meter(on_this_slide: Int, on_others: Int, minimum: Int) {
  live pooled = on_this_slide + on_others

  task chime {
    run while @pooled >= minimum and on_others < minimum

    sounds.play(:enough)
  }

  <div class="progress">
    <p><strong>{on_this_slide.with_commas()}</strong>" in the total"</p>
    <progress
      aria-label="Toward the minimum"
      max={minimum}
      value={min(@pooled, minimum)}
    ></progress>
    <small class="muted">
      if on_others > 0 {
        "Other slides from this depth add {on_others.with_commas()}. "
      }
      if @pooled >= minimum {
        "That's enough to shape the zones."
      } else {
        "It takes {(minimum - @pooled).with_commas()} more to shape the zones."
      }
    </small>
  </div>
}
