# Reviews

## 2027-01-08, at 02f1640

Two bugs, both in the page. None was found in the server.

### Bugs

**1. Depths below the minimum stretch the top and bottom zones in the drawing.**
- Input: Oak and Grass are in the total, and the minimum is 300. A 100 cm core has dates of 0 at 0 cm and 10,000 at 100 cm. It has 285 oaks and 15 grass at each of 40 and 45 cm, and 15 oaks and 285 grass at each of 55 and 60 cm. Add a slide of one oak at 0 cm and another at 100 cm, and open the Diagram tab.
- Right answer: the Zone column still shows 40–50 and 50–60 cm, or 4,000–5,000 and 5,000–6,000 cal BP by age, as it did before those two slides. SPEC.md says that depths below the minimum never shape the zones. NOTES.md says that "the two outer edges are at the first and last depths that reach the minimum".
- What it did, in Chromium: it drew the zones at 0–50 and 50–100 cm, and by age at 0–5,000 and 5,000–10,000. So two grains made each zone five times as long. The list under the drawing still gave a top of 4,000 and a base of 6,000 cal BP.

**2. Saving a tally again says that it's saved, though its slide has other counts.**
- Input: tally 3 oaks at 10 cm, and press "Save slide". The server saves it, but the reply is lost, and the page gives up after 45 seconds. In another tab, correct that slide to 50 oaks. Go back to the first tab, and press "Save slide" without reloading or changing the tally.
- Right answer: "You've corrected this slide since", and a second press replaces the 50 with 3. NOTES.md says that "if it has since been corrected on another sheet, the analyst is told, and has to press again". The sheet itself says "Saving it again corrects that slide".
- What it did, in Chromium and in a scene: at the first press it said "Your slide has been saved" and "That was the same as your earlier try, so it's been saved only once", and ended the tally. The slide kept its 50 oaks, and nothing mentioned the correction. If the tally is changed first, the warning does come.

### For the owner to decide

Each of these was seen and could hurt someone, but may be what you want.
- **A mistyped count is replaced by the next grain.** Type 120 for Oak, and press its key "o" before Enter. The field shows "120o" with a red outline and no message. Press Enter and "o" twice, and the slide is saved with 2 oaks.
- **A count isn't kept until its field is left.** Type 120 for Oak and reload. Oak is blank and the slide can be saved like that. A notice quotes "120", but doesn't name the plant.
- **Grains that are tallied while a save waits are dropped.** Offline, save 3 oaks and then tally 4 grass. When the network is back, the slide is saved with the oaks alone, and the sheet closes.
- **A kept tally doesn't show a depth that came from a button** such as "Sample at 46 cm next". "Continue here" brings it back, but if the core has been removed, only the counts can be read.
- **Advice ends when no multiple of the step fits,** as between 10 and 20 cm with a step of 10 cm. This is the open question in NOTES.md.
- **A barren depth stays the advice.** With no grains in the total at 46 cm, the button says "Count 300 more at 46 cm", and no other depth in the gap is offered.
- **A complete change among few depths is one zone.** Pure oak, pure grass and pure oak give "Oak 66.7%, Grass 33.3%", which matches none of the three. README.md warns of this.
- **Ages look more exact than their dates.** Next to a date of 1,930 ± 1,000, a zone's edge is a plain "2,480 cal BP". README.md warns of this, but the Diagram tab doesn't.
- **An analyst can pass for another.** Beside "ann", the names "аnn" with a Cyrillic a, "ann" followed by the blank U+2800, and "a nn" are all accepted. NOTES.md allows the first, and its "spacing or invisible characters" could be read as ruling out the others.
- **Removing a core doesn't notice a correction that keeps the number of grains,** such as from 300 oaks at 10 cm to 300 grass at 20 cm. Only the head's own slides can go that way.

### What else was tried, and held

- 300 random cores on the built server, against a separate model of pooling, CONISS, the number of zones and the suggestion. They had ties, thin depths, slides set aside and steps from 0.1 to 10 cm. All agreed, and were the same after `kill -9`.
- A stranger, changing someone else's slide as an analyst and as a head, inviting an address that's taken, demoting an invitation's sender, other values of ADMIN_EMAIL, and 400 saves of 100 tallies from 8 callers at once.
- A tally through a reload, a restart, a sign-out, an ended session, another person on the same device, full storage, and a correction from elsewhere. Odd numbers in the fields and addresses, odd names in both downloads, and the extremes of depth, age and the minimum.
- With 120 plant types, a core of 3,000 depths took the server 0.2 s and Chromium 2 s to draw. One of 9,000 took the server 0.6 s.

Not settled: a scene that left a count sheet open for 40 days was stopped for sending over 1,000 requests at once. That didn't happen in 100 hours, or in Chromium when a session ended, so it may come from the simulation. Data from an earlier release wasn't tried.

## 2027-01-08, a second review, at c30740f

Five more bugs, all on the count sheet and all seen in Chromium against the built server. None was found in the server. The code hasn't changed since the review above, so its two bugs stand too.

In each input, Oak and Grass are in the total, with the keys "o" and "g", and the minimum is 300.

### Bugs

**1. The sheet says that a saved tally "hasn't been saved", so it can be pooled twice.**
- Input: in the ticket's Tarn, press "Sample at 45.5 cm next", tally 3 oaks and press "Save slide". The server saves it, but the reply is lost, and the page gives up after 45 seconds. Press "Cores", and then "Open your unsaved tally".
- Right answer: "This tally has been saved before", as when the depth was typed. NOTES.md says that once an earlier try has been saved, saving the tally again corrects that slide, "and the sheet says so".
- What it did: it opened a blank sheet that said "You typed this earlier, and it hasn't been saved", above "Oak 3". Typing those figures in and saving gave 45.5 cm two slides of 3 oaks, with no warning. The right message only comes after "Continue here".

**2. On plain HTTP, one tab takes another's tally, and grains go to the wrong depth.**
- Input: run it with STET_BEHIND_PROXY=none, as README.md says for a local network, and open it by a name other than localhost. Open one core's count sheet in two tabs. Tally 5 oaks at 10 cm in the first, and then 2 grass at 20 cm in the second. Reload the first, press Enter, tally 3 more oaks and save.
- Right answer: a slide of 8 oaks at 10 cm, with the second tab unchanged. NOTES.md says that a tally "comes back after a reload", and on the loopback address each tab does get its own back.
- What it did: the first tab came back with the 20 cm tally, and saved 3 oaks and 2 grass at 20 cm. The second tab went blank, and the 5 oaks were only listed, as an earlier tally.
- It needs no reload. With 5 oaks at 10 cm in one tab, pressing "Count a slide" in a new tab moved that tally there and blanked the first, where the next 3 oaks began another tally. `stet doc FORMS.draft` promises each tab its own draft only on https or localhost, but README.md doesn't warn of that.

**3. Shift+Enter in a field saves a slide that's barely begun.**
- Input: on a new sheet, type a depth of 10 and the label "HT-A", and press Enter with Shift still held.
- Right answer: nothing is saved. NOTES.md says that "Enter in a field goes back to tallying, and doesn't save".
- What it did: it saved a slide with no grains at 10 cm, which records a barren depth, and closed the sheet. Shift+Enter also saves from the depth, the note, a plant's count and the sound switch.

**4. The sheet says that a set-aside slide is "enough to shape the zones".**
- Input: at 10 cm, a head has 100 oaks and Ann has 190. The head sets Ann's slide aside. Ann chooses "Correct" on it, switches the sounds on and tallies 10 more oaks.
- Right answer: the depth still needs 200 grains. NOTES.md says that such a slide "isn't pooled", and "stays so when its analyst corrects it".
- What it did: it said "It takes 10 more to shape the zones", and then chimed and said "That's enough to shape the zones". Nothing on the sheet said that the slide was set aside. Once it was saved, the Diagram tab said "Needs 200 more".

**5. Take back can remove a grain from a typed count.**
- Input: tally 3 oaks. Type 50 for Oak and press Enter, type 3 and press Enter, and then press Backspace.
- Right answer: Oak stays at 3. NOTES.md says that Take back "undoes only grains that were tallied since that plant's count was last changed in another way".
- What it did: Oak went to 2.

### For the owner to decide

- **A tally key can change its meaning in the middle of a count.** If a head moves "o" from Oak to Grass while someone is tallying, their next presses count Grass. The tiles show the new keys, but there's no notice.
- **"Your earlier try was saved" can be said of another slide.** Load another core's count sheet while a save waits for its reply. The first "Save slide" there says "Your earlier try was saved, so this one wasn't sent", though nothing of this tally has been saved.
- **The Slides tab's search misses some of what it shows.** "set aside", a head's reason and "12.5 cm" find nothing, though "12.5" does. No filter lists the slides that are set aside.
- **An unsaved tally doesn't always outlast an upgrade.** One from 850f9fc came back only as a list to type in again, and one from 0f8a961 had lost its counts. One from f20020f, the release before this, came back whole.
- **A data file that's cut short still opens.** With the store's log cut in half, the server started with 8 of 20 slides, and warned only in its own log. That's how Stet's store treats a crash.

### What else was tried, and held

- Data from 0f8a961, 850f9fc and f20020f. The slides and diagrams were the same, the step was 0.1 cm, and sessions and an unaccepted invitation still worked. A data file with a damaged byte, and a second server on one folder, were refused.
- 100 random cores in Chromium, from 1 to 100,000 cm long, and 67 of them also by age. A separate model agreed on the percentages CSV, the zones' ages and averages, and where the depths, their labels and the lines between zones were drawn.
- 20 runs of a correction that meets another, with and without a reload. A reload during a save, a double click on Save, two lost replies in a row, and two heads on one date.
- Depths and ages typed in English, German and French browsers, Caps Lock, eight tabs at once, printing all 300 rows of the Counts tab, and no sideways overflow on seven screens at a phone's width.
- An expired invitation that's sent again, disabling someone who has only been invited, and a restart after the ADMIN_EMAIL head was demoted or disabled.
- With 120 plant types and 3,000 depths, the Counts tab, the count sheet and 3,000 zones each took at most about 2 s. That core could be removed with 200 dates. The server summed up over 60 cores in 0.2 s.

Not settled: the flood of requests in the review above didn't come in a scene that signed in again when its session ended, after 30 days. That scene ran out of time at day 36 of 40. Backups and a real mail relay weren't tried.

### The gate can fail on a busy machine

test/play.sh failed once in CI, with only this file changed: "screenshots.mjs stopped: Error: ENOTEMPTY: directory not empty, rmdir", for Chromium's temporary profile. That comes from Stet's own script, probably because it deletes the profile while Chromium is still writing there.

To see it, keep 16 busy loops running on 8 cores, and repeat `stet test --scripts --only play.sh`. It failed that way in 5 of 40 runs, so it doesn't come from sharing anything with test/large_core.py. Without the load it passed 40 times alone, and 24 times beside that script.
