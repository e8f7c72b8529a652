import ./sounds

// How near a depth is to the minimum, with this slide's grains and those that are already in.
pub view Progress(on_this_slide: Int, on_others: Int, minimum: Int) {
  live pooled = on_this_slide + on_others

  task chime {
    run while @pooled >= minimum and on_others < minimum

    sounds.play(:enough)
  }

  <div class="progress">
    <p><strong>{on_this_slide.with_commas()}</strong>" in the total"</p>
    <progress
      aria-label="Toward the minimum"
      max={minimum}
      value={min(@pooled, minimum)}
    ></progress>
    <small class="muted">
      if on_others > 0 {
        "Other slides from this depth add {on_others.with_commas()}. "
      }
      if @pooled >= minimum {
        "That's enough to shape the zones."
      } else {
        "It takes {(minimum - @pooled).with_commas()} more to shape the zones."
      }
    </small>
  </div>
}
