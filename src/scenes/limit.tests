// One person can have only so many slides in a core.
import calls { Edit, Seen }
import tasks
import test_tabs { css }
import server/scenarios
import ../../share/records { CoreDetails, Sheet, tally_saved }
import ../helpers/count_sheet { tally }
import ../helpers/lab { Lab }
import ../lake_cores
import ../main { play }
import ../review { Standing }
import ../slides

with scenarios

test "a slide past someone's 3,000th in a core is refused, and nothing else is" with test_tabs {
  set_time_limit(5m)
  play(() => {
    lab = Lab()
    (first, sheet) = (lab.count(lab.ann, 10, oak: 1), lab.sheet(10, oak: 1))
    seen = Seen.of(Standing { slide: first, why_set_aside: none })
    lab.head.send(Server.review.set_aside(seen, "Odd."))
    for _ in 1..2999 { _ = lab.ann.send(Server.slides.add(lab.core, sheet)) }

    // Three tallies arrive together for the last place. The one that gets it can be saved again.
    entries = [1, 2, 3].map(id => Server.slides.add(lab.core, Sheet { ..sheet, tally_id: id }))
    statuses = tasks.map_index(3, i => lab.ann.post_call(entries[i]).status())
    expect statuses.sorted() == [200, 400, 400]
    winner = statuses.find(200) else never
    expect lab.ann.send(entries[winner]) fails again and again.code == tally_saved

    tab = lab.ann.open_tab("/cores/{lab.core}/count?depth=30")
    tally(tab, "o o")
    tab.click("Save slide")
    expect lab.saved_slides().size == 3000
    expect tab.has_text(css("form"), "3,000 slides") and tab.value("Oak") == "2"
    tab.reload()
    expect tab.value("Oak") == "2"

    corrected =
      lab.ann.send(Server.slides.update(first.id, Edit.of(first.sheet, lab.sheet(20, oak: 1))))
    mere = lab.head.send(Server.lake_cores.add(CoreDetails { name: "Mere", length: 50 }))
    expect corrected.depth == 20 and lab.ann.send(Server.slides.add(mere, sheet)) succeeds
    lab.count(lab.bo, 10, oak: 1)

    lab.ann.send(Server.slides.delete(Seen.of(lab.saved_slides()[0])))
    tab.click("Save slide")
    expect tab.is_visible("Your slide has been saved.") and lab.saved_slides().size == 3001
    expect lab.ann.send(Server.slides.add(lab.core, sheet)) fails e and e.kind is :invalid
  })
}
