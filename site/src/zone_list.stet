// The zones in words, and the control for how many there are.
import icons { Icon }
import ../../share/ages
import ../../share/depths { cm }
import ../../src/diagrams { Diagram }
import ../../src/zoning { Zone, Zoning }
import ./history
import ./zone_facts { Edges }

pub view ZoneCount(zoning: Zoning, edit wanted: Int?) {
  count = zoning.zones.size

  if count == 0 { return }

  <div class="row zone-count">
    <button
      class="icon small"
      aria-label="Fewer zones"
      disabled={count <= 1}
      on.click={@wanted = count - 1}
    >
      <Icon name={icons.minus}/>
    </button>
    <b role="status">{count.with_noun("zone", "zones")}</b>
    <button
      class="icon small"
      aria-label="More zones"
      disabled={count > zoning.merges.size}
      on.click={@wanted = count + 1}
    >
      <Icon name={icons.plus}/>
    </button>
    if count == zoning.supported_count {
      <span class="muted">
        "That's what the counts support, by a broken-stick test that also tries cuts in pairs, and ignores very small changes."
      </span>
    } else {
      <button class="link" on.click={@wanted = none}>
        "Back to the {zoning.supported_count} that the counts support"
      </button>
    }
  </div>
}

pub view ZoneList(diagram: Diagram) {
  zones = diagram.zoning.zones

  <div class="stack">
    <h2>"The zones, from youngest to oldest"</h2>
    if zones.is_empty() {
      <p class="empty">"There are no zones until a depth reaches the minimum."</p>
    }
    <ol class="zones">
      for i, zone in zones key i {
        <ZoneRow
          diagram={diagram}
          number={zone_facts.number(zones, i)}
          zone={zone}
          edges={zone_facts.edges(zones, i)}
          older={copy zones.get(i + 1)}
        />
      }
    </ol>
  </div>
}

view ZoneRow(diagram: Diagram, number: Int, zone: Zone, edges: Edges, older: Zone?) {
  live commonest = history.commonest(history.vegetation(diagram, zone.depths))

  <li>
    <span class="zone-number"><span class="sr-only">"Zone "</span>{number}</span>
    <div class="extent">
      <b>{extent(zone)}</b>
      <small class="muted">{zone.depths.size.with_noun("depth", "depths")}</small>
    </div>
    if diagram.chronology.has_dates() {
      <dl class="edges">
        <dt class="muted">"Top"</dt>
        <dd>{ages.cal_bp(diagram.chronology.age(edges.top))}</dd>
        <dt class="muted">"Base"</dt>
        <dd>{ages.cal_bp(diagram.chronology.age(edges.bottom))}</dd>
      </dl>
    }
    <div class="story">
      <div class="row">
        for share in @commonest key share.plant.id {
          <span class="common group-{share.plant.details.group.name}">
            "{share.plant.details.name} {share.percent}%"
          </span>
        }
      </div>
      <p class="muted">
        if older is some(below) {
          {history.change(diagram, older: below.depths, newer: zone.depths)}
        } else {
          "The record begins here."
        }
      </p>
    </div>
  </li>
}

fn extent(zone: Zone) -> Text {
  (top, bottom) = (zone.depths[0], zone.depths[zone.depths.size - 1])
  if top == bottom { cm(top) } else { "{depths.number(top)}–{cm(bottom)}" }
}
