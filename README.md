# Pollen Down the Core

This is a web app for a pollen lab. Analysts pool their microscope counts from a core of lake mud, and the app draws each plant's share down the core. It divides that diagram into zones, gives them ages, and suggests where to sample next.

- **The lab head** invites people, and adds cores with their sampling steps and dates. The head also lists the plant types, marks those in the percentage total and sets the minimum grain count. Heads can demote or disable each other.
- **Analysts** count a slide with a key or a tap for each grain, or type in a paper sheet.
- **Everyone** watches the diagram follow, draws it by depth or by age, opens a depth to see how its slides add up, and downloads the counts as CSV.

## Try it

Start the server from this folder. It keeps the lab's work in data/.

    ADMIN_EMAIL=you@example.com ADMIN_PASSWORD=a-long-password stet run

1. Open http://127.0.0.1:8080, and sign in with that address and password. You're the lab head.
2. Press "Load a sample core". The diagram of a made-up lake, Heron Tarn, opens with "5 zones".
3. Read the zones in the list under the diagram. The oldest is Zone 1, at 420–480 cm, where grasses and sedges are commonest. The youngest is Zone 5, at 0–96 cm, with grasses and heather.
4. Read the suggestion above the diagram, which says "It changed most between 420 and 432 cm". Press "Sample at 426 cm next" to open a count sheet for that depth.
5. Press the key "h" three times, once for each grain of hazel. Then type 100 in Birch's field, and press Enter. The sheet says "103 in the total".
6. Press "Save slide". You're back at the diagram, whose button now says "Count 197 more at 426 cm", since a depth needs 300 grains to shape the zones.

For a lab of your own, start with an empty data folder, and follow "Set up your lab" on the first screen. The server starts without those two settings, but then nobody can sign in to a new lab. Everyone else joins by an invitation from the People screen, whose mail `stet run` prints.

NOTES.md has the rest of the app's rules.

## Limits

**The app can miss a change among very few depths.** The number of zones comes from a broken-stick test that also tries cuts in pairs, and ignores very small changes. Two depths are always one zone, and so is one depth of grass between two of oak. Anyone can ask for more zones.

**The app doesn't calibrate dates, extend ages beyond them, or carry their errors into the ages.** So enter dates that are already in calendar years before 1950 ("cal BP"). A depth above the first date in use or below the last is undated.

**Nothing is suggested if no multiple of the core's sampling step lies between the two least alike depths.** The step is only for advice, so slides and dates can be at any depth in the core.

**A core holds at most 200 dates, and 3,000 slides from each person.**

**On plain HTTP, other than on localhost, a browser can't tell which tallies its other tabs are using.** A tally is what has been counted on a sheet so far. Each tab still keeps its own through a reload, but there are two limits.
- A closed tab's tally for a new slide doesn't come back by itself. The sheet lists it, with "Continue here".
- A tally can move unasked if you duplicate a tab, or have one slide open for correcting in two tabs. A sheet whose tally has been taken, or may be another tab's, says so. It takes no grains and saves nothing until you confirm which tally you're on.

## Known faults

- After a lost reply and a correction from another tab, saving the unchanged tally says "saved" with no warning, and the correction stays.
- Grains that are tallied while a save waits aren't saved.
- Correcting a set-aside slide can say "That's enough to shape the zones".
- Take back removes a grain from a count that was typed over and then typed back.

## What's proved and what's only tested

What's proved holds for every input, and `stet prove` checks that. What's only tested has held for the inputs that `stet test --scripts` tries. The tests need Node 22.15 or later, Chromium and Python 3.

**The proofs are about what the server saves and answers, and not about what the page sends, shows or draws.** On the page, only the arithmetic of a percentage, an average and an age is proved. The proofs also take Stet's store and sign-in on trust, and don't rule out a call that crashes.

### Who may do what

It's proved that nobody enters, changes or deletes a slide for someone else. It's also proved that only a lab head changes the plant types, the minimum, the cores, their steps or a date, or sets a slide aside or puts it back.

That people can do what they're allowed to is only tested. So is that only a head can make another or see email addresses, and that visitors and those who have left see nothing.

### Slides and cores

These are proved:
- A new slide is accepted exactly when it lies within its core, counts only listed plant types and each just once, isn't from a tally that's already saved, and its analyst has fewer than 3,000 slides there. It's saved as it was entered. No other change takes anyone past 3,000 either.
- A correction that's accepted saves what the analyst changed, and deleting a slide removes it. Adding, correcting or deleting one changes no other slide.
- Removing a core takes only slides of that core that the head's page knew of. A head who sets a slide aside, or puts it back, never replaces a reason that their page didn't know of.
- After any change, every slide lies within a core that exists, and counts only listed plant types.
- An edit to a core that's accepted, such as a new step, is saved as it was entered. It changes no other core, and no slide, date, plant type or minimum.

These are only tested:
- The count sheet sends what was tallied, and only when asked. It sends nothing while a count is mistyped, and its running total is right.
- Each tab keeps its own tally, and the sheet says whether a tally has been saved. Saving it again corrects its slide, and doesn't add another.
- A slide opens for correcting with its saved depth, counts, label and note, and keeps those that weren't changed.
- Someone with 3,000 slides can still correct and delete, and keeps a tally that's refused.
- A head who sets a slide aside has to press again if it has just been corrected.
- A head can still shorten a core, or remove a core or a plant type, when no slide is in the way.
- A new core is saved as it was entered. Both of a core's forms refuse a step outside 0.1 to 10 cm, and open pages follow a new step.

### Percentages

These are proved:
- A core's diagram is worked out from exactly its own slides, less those set aside, with the lab's plant types and minimum.
- Each depth that has a slide gets one row, in order, with the number of its slides and the sum of their grains. Its total counts only the types that are marked for it, as do its sums for trees, herbs and the other groups.
- A percentage is grains over that total, to the nearest tenth. The average of a plant's shares is their exact average to the nearest tenth, except that one within a billionth below a half may go up.

It's only tested that the first screen, the tables, the CSV and the drawing show the right figures. The same goes for the page's averaging just a zone's own depths, and for which plants it names.

### Zones and the suggestion

These are proved:
- Laid end to end, the zones are exactly the depths that reach the minimum, and none is empty.
- Depths are compared by the square roots of their shares, over just the plant types in the total. Each merge joins the two neighboring groups that are most alike by Ward's formula, and the shallower pair in a tie. Merging stops at the number of zones that was asked for, or as near as it can.
- If no number of zones is asked for, merges are undone from the last until one fails the broken-stick test in NOTES.md. A core in which no merge adds more than 0.05 to the variation is one zone.
- Among the depths that reach the minimum, the suggestion goes between the two neighbors that are least alike, and the shallower pair in a tie. There's such a pair whenever two neighbors differ.
- The suggested depth is the multiple of that core's step that's nearest to exactly halfway, and the shallower in a tie. It's strictly between the two, and is missing only if no multiple fits there.
- Dates, and depths below the minimum, make no difference to which depths are in a zone, or to the suggested depth. The step changes no share, zone or age, nor which two depths are least alike.

These are only tested:
- Ward's formula, with its rounding, really measures how much variation a merge adds within groups, and the measure of how unlike two depths are agrees with another formula.
- The pieces of the broken stick, which say how large each split has to be, have the right lengths.
- Each zone has the right number and edges, in the list and in both drawings.
- The first screen suggests the same depth as the diagram. Its depth is only proved to be a multiple of the step.

### Dates and ages

These are proved:
- After any change, every date lies within a core that exists, and no core has more than 200. Those in use are at different depths, and get strictly older downward.
- A change to a date that's accepted is saved as it was entered, and no other date changes. Removing a core takes its own dates, and no others.
- A date isn't set aside, put back or removed, even with its core, if it differs from what the head's page knew.
- Ages come from just that core's dates in use. A depth at a date has that date's age. A depth between two dates is on their straight line, to the nearest year, with a half going to the older. Any other is undated.
- Deeper mud never gets a younger age.

These are only tested:
- Every change that keeps the rules is accepted, including a 200th date, and shortening a core as far as its deepest date.
- Another head's change stops a correction, and a refusal names the nearest date that's in the way.
- The years per centimeter, the chart of dates and the drawing by age are right.

### Checked on every change

These five rules aren't proved, but the server checks them before it saves anything:
- No two of an analyst's slides come from one tally.
- Only a head sets someone else's name.
- Nobody is given a name that someone else has.
- No two plant types share a name or a tally key. That extra spaces don't make a new name is only tested.
- No invitation outlasts its sender's time as a head. Recording the sender, and ending an older invitation that has none, are only tested.

The server also checks the slides and dates that another release saved, as it starts. That a core from before there were steps opens with 0.1 cm was only tried by hand.

### How it's tested

The tests in src/scenes/ run the real page against the real server. They read its figures and drawings back, and try stale screens, races, lost replies and crashes. src/sample.tests follows the example above. No test listens to the tally's sounds.

Six slow, plain models are compared with the app on generated input. They cover the zones, the suggested depth, the ages, the saved slides and dates, the invitations and the count sheet's fields.

Two scripts use the built server. test/large_core.py enters 1,000 depths, 120 plant types and 200 dates, and test/plain_http.py counts in several of Chromium's tabs over plain HTTP.

## Putting it online

Stet's pages are experimental.

For a hosting service, run `stet release --verify --target x86_64-linux-gnu` and then `stet deploy docker`, which adds a Dockerfile and out/backup. Ship everything in out/, and give it these settings. `stet doc DEPLOY BACKUPS` has the rest.
- HOST=0.0.0.0 serves other machines, and PORT is 8080 by default. HOSTS lists the names that people call it by, separated by commas, such as notes.example.com or a router's nas.lan or nas.fritz.box. The server refuses any other, apart from an address or a local name such as localhost.
- STET_BEHIND_PROXY=https says that a proxy in front of it handles TLS. With no proxy, as on a local network, set it to `none`. Passwords and cookies then travel unencrypted, and the count sheet has the limits on plain HTTP that are given above.
- DATA is the folder that it saves in, which has to be on a disk that lasts. After the first start, set DATA_THERE=1, so that it won't start empty if that disk is missing. Back it up with `out/backup --from FOLDER --to NEW_FOLDER`, and never with cp.
- ADMIN_EMAIL and ADMIN_PASSWORD add a lab head. Use an address that's yours, since its mail can reset the password. If no head can sign in, a new address adds another.
- SMTP is the mail relay's HOST:PORT, and SMTP_LOGIN is user:password@HOST if it needs a login. MAIL_FROM is the sender's address, and SITE_URL is where a mail's links lead.

## Finding your way in the code

- src/state.stet has the saved data and its rules, and src/access.stet says who may do what. No table is private, since the whole lab may read them all.
- src/diagrams.stet works out a diagram, from pooling, likeness, merging, zoning and sampling.stet. src/merging_spec.stet says what the claims about merging mean, and share/ages.stet gives depths their ages.
- site/src/ is the page, with the drawing in diagram/, the count sheet in counting/ and the Dates tab in dating/. share/ has what both sides use.
- AGENTS.md says how to work on it.

The page uses Stet's look, data tables, sortable list, dialogs, tabs, menus, toasts, tooltips and shortcuts. These parts were left:
- **extra/zoomable** starts with the whole picture in view, where a hundred columns can't be read. The diagram scrolls sideways instead.
- **The data table's grid** begins an edit at any letter, and the count sheet needs those keys for tallying.
- **The combobox** would put a search before each grain, so every plant type has a tile.
