import tasks
import test_tabs
import server/scenarios { anonymous, kill, start }
import ../share/depths { Depth }
import ../share/records { CoreDetails }
import ./helpers/example_cores { with_dates }
import ./helpers/lab { Lab, ages_in_use, seen_at }
import ./lake_cores
import ./main { play }
import ./people { invited }

with scenarios

fn correct(lab: Lab, date: Date, details: DateDetails) {
  _ = lab.head.send(Server.dates.update(lab.core, date.id, Edit.of(date.details, details)))
}

const names_the_middle_date = "That conflicts with the date of 1,930 cal BP at 40 cm."

test "a change that would put the dates out of order is refused, and names one in its way" {
  play(() => {
    lab = with_dates(Lab())
    expect lab.date(60, 1500) fails e and e.message.starts_with(names_the_middle_date)
    expect lab.date(60, 1930) fails e and e.message.starts_with(names_the_middle_date)
    expect lab.date(40, 2000) fails e and e.message.starts_with(names_the_middle_date)
    expect lab.date(60, -100) fails e and e.message.starts_with(names_the_middle_date)
    last = seen_at(lab, 90).value
    expect correct(lab, last, DateDetails { ..last.details, age: 1900 }) fails e
      and e.message.starts_with(names_the_middle_date)

    stray = Seen.of(lab.date(60, 1500, why_set_aside: "It's a root."))
    expect lab.head.send(Server.dates.put_back(stray)) fails e
      and e.message.starts_with(names_the_middle_date)
    expect ages_in_use(lab) == [-70, 1930, 6930]

    lab.head.send(Server.dates.set_aside(seen_at(lab, 40), "The water was hard."))
    lab.head.send(Server.dates.put_back(stray))
    kill()
    start([])
    expect ages_in_use(lab) == [-70, 1500, 6930] and lab.saved_dates().size == 4
  })
}

test "of two dates that conflict and arrive at once, one is saved" {
  play(() => {
    (lab, (cy, _)) = (with_dates(Lab()), invited("cy", :head))
    heads = [copy lab.head, cy]
    entries = [DateDetails { depth: 50, age: 4000 }, DateDetails { depth: 60, age: 3000 }]
    replies = simulate(
      only: [],
      () => tasks.map_index(2, i => heads[i].post_call(Server.dates.add(lab.core, entries[i]))),
    )
    expect (replies[0].status(), replies[1].status(), ages_in_use(lab)[2..]) is (
      200,
      400,
      [4000, 6930],
    ) | (400, 200, [3000, 6930])
  })
}

test "a head can't act on a date that has changed since they saw it" {
  play(() => {
    lab = with_dates(Lab())
    (seen, date) = (seen_at(lab, 40), seen_at(lab, 40).value)
    if each(true, false) {
      correct(lab, date, DateDetails { ..date.details, error: 45 })
    } else {
      lab.head.send(Server.dates.set_aside(seen, "The water was hard."))
    }

    stale = "changed_elsewhere"
    expect correct(lab, date, DateDetails { ..date.details, age: 2000 }) fails e and e.code == stale
    expect lab.head.send(Server.dates.set_aside(seen, "Odd.")) fails e and e.code == stale
    expect lab.head.send(Server.dates.put_back(seen)) fails e and e.code == stale
    expect lab.head.send(Server.dates.remove(seen)) fails e and e.code == stale

    lab.head.send(Server.dates.remove(seen_at(lab, 40)))
    expect correct(lab, date, date.details) fails e and e.kind is :not_found
  })
}

test "an analyst can't change a date, and a visitor sees none" {
  play(() => {
    lab = with_dates(Lab())
    (before, seen, new) = (lab.saved_dates(), seen_at(lab, 40), DateDetails { depth: 9, age: 9 })
    (client, status) = each((copy lab.ann, 403), (anonymous(), 401))
    replies = [
      client.post_call(Server.dates.add(lab.core, new)),
      client.post_call(
        Server.dates.update(lab.core, seen.value.id, Edit.of(seen.value.details, new))
      ),
      client.post_call(Server.dates.set_aside(seen, "I disagree.")),
      client.post_call(Server.dates.put_back(seen)),
      client.post_call(Server.dates.remove(seen)),
    ]
    expect replies.all(reply => reply.status() == status) and lab.saved_dates() == before
    expect anonymous().send(Server.lake_cores.contents(lab.core)) fails e and e.kind is :signed_out
  })
}

test "a core can't be shortened past a date, and isn't removed with one unseen" with test_tabs {
  play(() => {
    (lab, (cy, _)) = (Lab(), invited("cy", :head))
    stray = lab.date(90, 500, why_set_aside: "It's a root.")
    tab = lab.head.open_tab("/cores/{lab.core}")
    for label in ["Change the core", "Edit"] { tab.click(label) }
    tab.type("Length in cm", "89.9")
    tab.click("Save")
    expect tab.is_visible("It can't be shorter than its deepest date, at 90 cm.")
    tab.type("Length in cm", "90")
    tab.click("Save")
    expect lab.date(90.1, 7000) fails e and e.message == "This core ends at 90 cm."

    for label in ["Change the core", "Remove"] { tab.click(label) }
    expect tab.is_visible("Its dates and any slides of yours go with it.")
    _ = cy.send(Server.dates.add(lab.core, DateDetails { depth: 90, age: 7000 }))
    scenarios.wait(each(0s, 3s))
    tab.click("Remove it")
    expect lab.saved_dates().size == 2

    scenarios.wait(2s)
    for label in ["Change the core", "Remove", "Remove it"] { tab.click(label) }
    expect tab.address() == "/" and not tab.is_visible("Tarn")
    expect cy.send(Server.dates.remove(Seen.of(stray))) fails e and e.kind is :not_found
  })
}

test "a core with 200 dates takes no more, and they can still be corrected and removed" {
  set_time_limit(2m)
  play(() => {
    lab = Lab()
    stray = lab.date(100, 5, why_set_aside: "It's a root.")
    for i in 0..199 {
      _ = lab.head.send(Server.dates.add(lab.core, DateDetails { depth: Depth.units(i), age: i }))
    }

    expect lab.date(50, 5000) fails e and e.message.starts_with("A core can have at most 200 dates")
    mere = lab.head.send(Server.lake_cores.add(CoreDetails { name: "Mere", length: 50 }))
    _ = lab.head.send(Server.dates.add(mere, DateDetails { depth: 50, age: 0 }))

    correct(lab, stray, DateDetails { depth: 100, age: 9000 })
    lab.head.send(Server.dates.remove(seen_at(lab, 0)))
    lab.date(50, 5000)
    expect ages_in_use(lab)[197..] == [198, 5000, 9000]
  })
}
