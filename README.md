# Pollen Down the Core

Analysts pool their microscope counts from a lake mud core. The app draws the pollen diagram, divides it into zones, gives them ages, and suggests where to sample next.

- **The lab head** invites people, adds cores with their sampling steps and dates, lists the plant types, marks those in the percentage total and sets the minimum grain count. Heads can demote or disable each other.
- **Analysts** count a slide with a key or a tap for each grain, or type in a paper sheet.
- **Everyone** watches the diagram follow, draws it by depth or by age, opens a depth to see how its slides add up, and downloads the counts as CSV.

NOTES.md has the rules, and the choices that the brief left open.

The number of zones comes from a broken-stick test that also tries cuts in pairs, and ignores very small changes. **It can miss a change among very few depths.** Two depths are always one zone, and so is one depth of grass between two of oak. Anyone can ask for more zones.

A depth's age is on the straight line between the dates in use on each side of it. **The app doesn't calibrate dates, extend ages beyond them, or carry their errors into the ages.** So enter dates that are already in calendar years before 1950 ("cal BP"). A depth above the first or below the last is undated.

The suggested depth is a multiple of the core's sampling step. **If no multiple lies between the two least alike depths, nothing is suggested.** The step is only for advice, so slides and dates can be at any depth.

## Starting it

    ADMIN_EMAIL=you@example.com ADMIN_PASSWORD=a-long-password stet run

Open http://127.0.0.1:8080 and sign in with those, as the lab head. "Load a sample core" gives you something to explore. Everyone else joins by an invitation, whose mail `stet run` prints. The server starts without those two settings, but then nobody can sign in to a new lab.

`stet prove` and `stet test --scripts` check it. The tests need Node 22.15 or later, Chromium and Python 3.

## What's proved and what's tested

**The proofs are about what the server saves and answers, and not about what the page sends, shows or draws.** On the page, only the arithmetic of a percentage, an average and an age is proved. REVIEWS.md has the bugs that have been found there, some of which are still open. The proofs also take Stet's store and sign-in on trust, and don't rule out a call that crashes.

| Proved | Only tested |
|-|-|
| Nobody enters, changes or deletes a slide for someone else. | That people can correct and delete their own. |
| A new slide is accepted exactly when it lies within its core, counts only listed plant types and each just once, isn't from a tally that's already saved, and its analyst has fewer than 3,000 slides there. It's saved as it was entered, and no other slide changes. | That the page sends what was tallied, and only when asked, and nothing while a count is mistyped. That each tab keeps its own tally, that the sheet says whether a tally has been saved, and that saving it again corrects its slide and doesn't add another. |
| A correction that's accepted saves what the analyst changed, and changes no other slide. | That a slide opens for correcting with its saved depth and counts, and keeps those that weren't changed. No test checks that it keeps its note. |
| Nobody can go past 3,000 slides in a core. | That someone at the limit can still correct and delete, and keeps a tally that's refused. |
| Deleting a slide removes that one, and changes no other. Removing a core takes only slides of that core that the head's page knew of. A head who sets a slide aside, or puts it back, never replaces a reason that their page didn't know of. | That a head has to press again if the slide has just been corrected. |
| Only a lab head changes the plant types, the minimum, the cores, their steps or a date, or sets a slide aside or puts it back. | That a head can do those things, that only a head can make another, that visitors and those who have left see nothing, and that only a head sees email addresses. |
| After any change, every slide lies within a core that exists, and counts only listed plant types. | That a head can still shorten a core, or remove a core or a plant type, when no slide is in the way. |
| After any change, every date lies within a core that exists, no core has more than 200, and those in use are at different depths and get strictly older downward. | That the 200th is accepted, and that a core can still be shortened as far as its deepest date. |
| An edit to a core that's accepted, such as a new step, is saved as it was entered. It changes no other core, and no slide, date, plant type or minimum. | That a new core is saved as it was entered, that both forms refuse a step outside 0.1 to 10 cm and give that range, and that open pages follow a new step. That a core from an earlier release opens with 0.1 cm was tried by hand. |
| A change to a date that's accepted is saved as it was entered, and no other date changes. Removing a core takes its own dates, and no others. A date isn't set aside, put back or removed, even with its core, if it differs from what the head's page knew. | That another head's change stops a correction, that every change that keeps the rules is accepted, and which date a refusal names. |
| Ages come from just that core's dates in use. A depth at a date has that date's age. A depth between two dates is on their straight line, to the nearest year, with a half going to the older. Any other is undated. Deeper mud never gets a younger age. | Which depth is taken as a zone's edge, the years per centimeter, the chart of dates and the drawing by age. |
| A core's diagram is worked out from exactly its own slides, less those set aside, with the lab's plant types and minimum. Dates play no part in its zones or its suggestion. The suggestion uses that core's step, which changes no share, zone or age, nor which two depths are least alike. | The first screen's figures, and the count sheet's running total. |
| Each depth that has a slide gets one row, in order, with the number of its slides and the sum of their grains. Its total counts only the types that are marked for it, as do its sums for trees, herbs and the other groups. A percentage is grains over that total, to the nearest tenth. | That the tables, the CSV and the drawing show those figures. |
| Laid end to end, the zones are exactly the depths that reach the minimum, and none is empty. Depths below the minimum make no difference to which depths are in a zone, or to the suggested depth. | Where each zone is drawn to begin and end, by depth and by age. |
| Depths are compared by the square roots of their shares, over just the plant types in the total. Each merge joins the two neighboring groups that are most alike by Ward's formula, and the shallower pair in a tie. Merging stops at the number of zones that was asked for, or as near as it can. | That the formula, with its rounding, really measures how much variation a merge adds within groups. |
| If no number of zones is asked for, merges are undone from the last until one fails the broken-stick test in NOTES.md. A core in which no merge adds more than 0.05 to the variation is one zone. | The lengths of the stick's pieces, which say how large each split has to be. |
| Among the depths that reach the minimum, the suggestion goes between the two neighbors that are least alike, and the shallower pair in a tie. There's such a pair whenever two neighbors differ. The depth is the multiple of the step that's nearest to exactly halfway, and the shallower in a tie. It's strictly between the two, and is missing only if no multiple fits there. | The measure of how unlike two depths are, which is compared with another formula. That the first screen suggests the same depth as the diagram: it's only proved to be a multiple of the step. |
| The average of a plant's shares is their exact average to the nearest tenth of a percent, except that one within a billionth below a half may go up. | That the page averages just a zone's own depths, and which plants it names. |

What the claims about merging mean is in src/merging_spec.stet.

Five rules aren't proved, but are checked on every change:
- No two of an analyst's slides come from one tally.
- Only a head sets someone else's name.
- Nobody is given a name that someone else has.
- No two plant types share a name or a tally key. That extra spaces don't make a new name is only tested.
- No invitation outlasts its sender's time as a head. Recording the sender, and ending an older invitation that has none, are only tested.

Slides and dates that another release saved are checked when this one starts.

Six slow models run on generated input. src/zoning.tests works out the zones from the method's definition, src/sampling.tests tries each depth that could be suggested, share/ages.tests counts out ages a year at a time, src/scenes/model.tests compares the server with plain lists of slides and dates, src/scenes/invitations.tests with one of invitations, and src/scenes/mistyping.tests follows what the count sheet's fields should hold.

The tests in src/scenes/ read the page's figures and drawings back, and try stale screens, races, lost replies and crashes. No test listens to the tally's sounds. test/large_core.py runs 1,000 depths, 120 plant types and 200 dates through the built server. test/plain_http.py counts in several of Chromium's tabs over plain HTTP.

## Finding your way

- src/state.stet has the saved data and its rules, and src/access.stet says who may do what. No table is private, since the whole lab may read them all.
- src/diagrams.stet works out a diagram, from pooling, likeness, merging, zoning and sampling.stet. share/ages.stet gives its depths their ages.
- site/src/ is the page, with the drawing in diagram/, the count sheet in counting/ and the Dates tab in dating/. share/ has what both sides use.

The page uses Stet's look, data tables, sortable list, dialogs, tabs, menus, toasts, tooltips and shortcuts. These parts were left:
- **extra/zoomable** starts with the whole picture in view, where a hundred columns can't be read. The diagram scrolls sideways instead.
- **The data table's grid** begins an edit at any letter, and the count sheet needs those keys for tallying.
- **The combobox** would put a search before each grain, so every plant type has a tile.

## Putting it online
Stet's pages are experimental, and `stet doc KNOWN.pages` lists their known bugs.

For a hosting service, run `stet release --verify --target x86_64-linux-gnu` and then `stet deploy docker`, which adds a Dockerfile and out/backup. Ship everything in out/, and give it these settings. `stet doc DEPLOY BACKUPS` has the rest.
- HOST=0.0.0.0 serves other machines, and PORT is 8080 by default. HOSTS lists the names that people call it by, separated by commas, such as notes.example.com or a router's nas.lan or nas.fritz.box. The server refuses any other, apart from an address or a local name such as localhost.
- STET_BEHIND_PROXY=https says that a proxy in front of it handles TLS. With no proxy, as on a local network, set it to `none`. Passwords and cookies then travel unencrypted, and the count sheet has the limits below.
- DATA is the folder that it saves in, which has to be on a disk that lasts. After the first start, set DATA_THERE=1, so that it won't start empty if that disk is missing. Back it up with `out/backup --from FOLDER --to NEW_FOLDER`, and never with cp.
- ADMIN_EMAIL and ADMIN_PASSWORD add a lab head. Use an address that's yours, since its mail can reset the password. If no head can sign in, a new address adds another.
- SMTP is the mail relay's HOST:PORT, and SMTP_LOGIN is user:password@HOST if it needs a login. MAIL_FROM is the sender's address, and SITE_URL is where a mail's links lead.

**On plain HTTP, other than on localhost, a browser can't tell which tallies its other tabs are using.** Each tab still keeps its own through a reload, but:
- A closed tab's tally for a new slide doesn't come back by itself. The sheet lists it, with "Continue here".
- A tally can move unasked if you duplicate a tab, or have one slide open for correcting in two tabs. A sheet whose tally has been taken, or may be another tab's, says so. It takes no grains and saves nothing until you confirm which tally you're on.
