# Reviews

## 2027-01-08, at 02f1640

Two bugs, both in the page. None was found in the server.

### Bugs

**1. Depths below the minimum stretch the top and bottom zones in the drawing.**
- Input: Oak and Grass are in the total, and the minimum is 300. A 100 cm core has dates of 0 at 0 cm and 10,000 at 100 cm. It has 285 oaks and 15 grass at each of 40 and 45 cm, and 15 oaks and 285 grass at each of 55 and 60 cm. Add a slide of one oak at 0 cm and another at 100 cm, and open the Diagram tab.
- Right answer: the Zone column still shows 40–50 and 50–60 cm, or 4,000–5,000 and 5,000–6,000 cal BP by age, as it did before those two slides. SPEC.md says that depths below the minimum never shape the zones. NOTES.md says that "the two outer edges are at the first and last depths that reach the minimum".
- What it did, in Chromium: it drew the zones at 0–50 and 50–100 cm, and by age at 0–5,000 and 5,000–10,000. So two grains made each zone five times as long. The list under the drawing still gave a top of 4,000 and a base of 6,000 cal BP.

**2. Saving a tally again says that it's saved, though its slide has other counts.**
- Input: tally 3 oaks at 10 cm, and press "Save slide". The server saves it, but the reply is lost, and the page gives up after 45 seconds. In another tab, correct that slide to 50 oaks. Go back to the first tab, and press "Save slide" without reloading or changing the tally.
- Right answer: "You've corrected this slide since", and a second press replaces the 50 with 3. NOTES.md says that "if it has since been corrected on another sheet, the analyst is told, and has to press again". The sheet itself says "Saving it again corrects that slide".
- What it did, in Chromium and in a scene: at the first press it said "Your slide has been saved" and "That was the same as your earlier try, so it's been saved only once", and ended the tally. The slide kept its 50 oaks, and nothing mentioned the correction. If the tally is changed first, the warning does come.

### For the owner to decide

Each of these was seen and could hurt someone, but may be what you want.
- **A mistyped count is replaced by the next grain.** Type 120 for Oak, and press its key "o" before Enter. The field shows "120o" with a red outline and no message. Press Enter and "o" twice, and the slide is saved with 2 oaks.
- **A count isn't kept until its field is left.** Type 120 for Oak and reload. Oak is blank and the slide can be saved like that. A notice quotes "120", but doesn't name the plant.
- **Grains that are tallied while a save waits are dropped.** Offline, save 3 oaks and then tally 4 grass. When the network is back, the slide is saved with the oaks alone, and the sheet closes.
- **A kept tally doesn't show a depth that came from a button** such as "Sample at 46 cm next". "Continue here" brings it back, but if the core has been removed, only the counts can be read.
- **Advice ends when no multiple of the step fits,** as between 10 and 20 cm with a step of 10 cm. This is the open question in NOTES.md.
- **A barren depth stays the advice.** With no grains in the total at 46 cm, the button says "Count 300 more at 46 cm", and no other depth in the gap is offered.
- **A complete change among few depths is one zone.** Pure oak, pure grass and pure oak give "Oak 66.7%, Grass 33.3%", which matches none of the three. README.md warns of this.
- **Ages look more exact than their dates.** Next to a date of 1,930 ± 1,000, a zone's edge is a plain "2,480 cal BP". README.md warns of this, but the Diagram tab doesn't.
- **An analyst can pass for another.** Beside "ann", the names "аnn" with a Cyrillic a, "ann" followed by the blank U+2800, and "a nn" are all accepted. NOTES.md allows the first, and its "spacing or invisible characters" could be read as ruling out the others.
- **Removing a core doesn't notice a correction that keeps the number of grains,** such as from 300 oaks at 10 cm to 300 grass at 20 cm. Only the head's own slides can go that way.

### What else was tried, and held

- 300 random cores on the built server, against a separate model of pooling, CONISS, the number of zones and the suggestion. They had ties, thin depths, slides set aside and steps from 0.1 to 10 cm. All agreed, and were the same after `kill -9`.
- A stranger, changing someone else's slide as an analyst and as a head, inviting an address that's taken, demoting an invitation's sender, other values of ADMIN_EMAIL, and 400 saves of 100 tallies from 8 callers at once.
- A tally through a reload, a restart, a sign-out, an ended session, another person on the same device, full storage, and a correction from elsewhere. Odd numbers in the fields and addresses, odd names in both downloads, and the extremes of depth, age and the minimum.
- With 120 plant types, a core of 3,000 depths took the server 0.2 s and Chromium 2 s to draw. One of 9,000 took the server 0.6 s.

Not settled: a scene that left a count sheet open for 40 days was stopped for sending over 1,000 requests at once. That didn't happen in 100 hours, or in Chromium when a session ended, so it may come from the simulation. Data from an earlier release wasn't tried.
