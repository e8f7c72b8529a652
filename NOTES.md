# Notes

## Rules that always hold
Who may see and do what:
- A visitor sees nothing of the lab's work. People get in only by a lab head's invitation.
- No invitation outlasts its sender's time as a lab head.
- Everyone in the lab sees every core, slide, date and diagram, and who counted each slide. Only a lab head sees email addresses.
- Nobody changes or deletes a slide that isn't theirs, or enters one in another's name. That goes for a lab head too, who may count slides like anyone else.
- Nobody is given a name that someone else has, even someone who has left.
- Only a lab head changes the plant types, the minimum, the cores, their sampling steps or a date, or sets a slide aside.

The counts:
- Counts from one depth are added before percentages are taken.
- One tally is never pooled twice, however often it's saved.
- A slide is saved only when its analyst asks, with the depth and counts that they entered for it.
- A depth below the lab's minimum never shapes the zones, or decides which two depths are least alike. It never moves a zone's edge, in the list or in either drawing.
- Every zone is an unbroken run of the remaining depths, and each of those is in exactly one zone.
- A suggested depth lies strictly between the two neighbors that are least alike.
- Every suggested depth is a whole multiple of its core's sampling step.
- The step never changes a slide, a share, a zone, an age, or which two depths are least alike.
- Every slide lies within a core that exists, and counts only plant types that are listed. So a lab head can't lose anyone else's counts by removing a plant type, or by removing or shortening a core.

The ages:
- Deeper mud never gets a younger age. A core's dates in use are at different depths and get strictly older downward, whatever their errors.
- Every date lies within a core that exists, even one that's set aside. So a core can't be shortened past a date.
- No date ever changes a share, a zone's depths or the suggested depth.

## Other rules
- The minimum starts at 300 grains. It and the plant types are the same for every core.
- Only grains in the percentage total count toward the minimum, added over all of a depth's slides.
- The share of a plant type that's outside the total is its grains divided by that same total, so it can pass 100%.
- A lab head may set a slide aside, with a reason that everyone sees. It stays as it was entered, and isn't pooled until a head puts it back.
- "Most similar" is what pollen analysts know as CONISS. Depths are compared by the square roots of their shares, over the plant types in the total. Each step merges the two neighboring groups whose merger adds least to the spread within groups.
- The number of zones that the counts support is found by undoing the merges from the last. Anyone can look at another number, which changes nothing for the others.
  - A split's size is what its merge added to the spread within groups. Its bar is its piece of the broken stick, taken of all the variation, or 0.05 if that's larger. Both are rounded to the nearest billionth.
  - A split that's larger than its bar is kept. Otherwise it's kept with the next split if their sizes add up to more than their two bars. Otherwise, or if there's no next split, the test stops.
- "The two least alike" are the two neighboring depths that differ most, among those that reach the minimum. They're often at a zone's edge, but needn't be.
- No two plant types share a name or a tally key. For plants and for people, names are the same if they differ only in capitals, spacing or invisible characters.
- Depths are in centimeters, to one decimal place. Slides are from one depth only if those numbers are equal.
- A slide has at most 99,999 grains of one type. It may have none at all, which records a barren depth.
- Someone who has 3,000 slides in a core, counting those set aside, can't add another to it, and their tally is kept. They can still correct and delete. A core that was saved with more still opens.
- A core can be removed only if all of its slides are that lab head's own, and they go with it, as do its dates. The head has to press again if a slide has come or gone since they looked, or the number of grains or the dates have changed.
- A head who sets a slide aside or puts it back has to press again if it has just been corrected, or another head has decided on it.
- If two pairs of depths are equally alike, or equally unlike, the shallower pair is taken. Unlikeness runs from 0 to 2, and is compared to the nearest billionth, so two depths don't differ if theirs rounds to 0.
- A core's sampling step is from 0.1 to 10 cm, to one decimal place. It's 0.1 cm until a head sets another, and any other is shown beside the length on the core's page. It's only for advice, so slides and dates can be at any depth in the core.
- The suggested depth is the whole multiple of the step, counted from 0 cm, that's nearest to exactly halfway, and the shallower in a tie. None is suggested if no multiple lies strictly between the two depths, or while no two depths differ, and the Diagram tab says why. It doesn't go on to the next least alike pair. If it already has slides below the minimum, the Diagram tab asks for the grains that it lacks.
- A lab head can load a sample core while the lab has no plant types or cores. Its slides are in that head's name, and one of its dates is set aside.
- Zones are numbered from the oldest. A plant's share of a zone is the average of its shares at that zone's depths, each of which weighs the same. It's rounded once, after averaging, to the nearest tenth of a percent, and a half goes up, as may an average that's within a billionth of one. So it may not be the average of the rounded shares in the table.
- A depth below the minimum is drawn as rings, which the curves don't pass through. A share beyond its column's end is an arrowhead at that edge instead, and the tables keep the true share.
- Only depths that reach the minimum set a plant column's scale, so a plant that's found only at other depths gets a 10% column. While no depth reaches the minimum, all of them set it.
- A slide that's set aside stays so when its analyst corrects it.
- A plant type that hasn't been found in a core has no column in its diagram, but is in its tables.
- A tally isn't pooled until it's saved. Until then it's kept on that device, and comes back after a reload. The first screen links to it, and its counts can still be read if its core or its slide has been removed, along with its depth if that was typed.
- Each tab keeps its own tally, and lists the others', which "Continue here" moves. README.md has the limits of that on plain HTTP.
- Once an earlier try has been saved, saving that tally again corrects that slide, also after a reload. The sheet says so however the tally began, even if it's only listed there, as one from another tab or another depth's button is. If the slide has since been deleted, the tally is saved as a new one. If it has since been corrected on another sheet, the analyst is told, and has to press again.
- A tally ends when the page says that it's saved, or when it's discarded. Separate tallies are separate slides, even with equal counts.
- If a new slide's save has no answer after 45 seconds, the page says so, and the analyst can tally on.
- Take back undoes only grains that were tallied since that plant's count was last changed in another way.
- Text that isn't a count stays in its field, also after a reload, with a message once the analyst presses Enter or leaves it. Until it's corrected, no key, tap or Take back changes that plant's count, it adds nothing to the running total, and the slide can't be saved.
- Enter in a field or on the sound switch goes back to tallying, and never saves, whatever other keys are held.
- Disabling or demoting a head withdraws every unaccepted invitation that they sent, and restoring the head revives none. People who have already joined stay. An invitation that's sent again belongs to its latest sender.
- An invitation from before senders were recorded ends when any head is disabled or demoted. Someone who has only been invited as a head isn't one yet, so changing their account ends nobody's invitation.
- Everyone can change their own name, and their old slides then show the new one. Letters that merely look alike, such as a Latin and a Cyrillic a, make two different names.
- The first lab head starts as "Lab head", and one that a later ADMIN_EMAIL adds gets a number if that name is taken.

Dates and ages:
- A date has a depth, an age in whole years before 1950 ("cal BP") from −200 to 10,000,000, and optionally a ± error of 0 to 1,000,000 whole years and a label of up to 30 characters. A core has at most 200, counting those set aside.
- Any lab head can add, correct or remove any date, set it aside with a reason, enter it already set aside, or put it back. While it's set aside, it's listed and drawn with its own mark, shapes no age, and conflicts with nothing. Clearing its reason in a correction puts it back too.
- A change that would put the dates in use out of order is refused, and the message names the nearest date that it conflicts with.
- A head who acts on a date that another has just corrected, set aside or put back has to press again.
- The years per centimeter from one date in use to the next are given to the nearest hundredth, or as "under 0.01".
- A depth at a date in use has that date's age, and one between two neighbors in use is on the straight line between them. That's rounded once, to the nearest year, and a half goes to the older. Any other depth is "undated". The minimum makes no difference.
- While a core has a date in use, ages are shown beside the diagram's depths, in its readout, in an opened depth, in the Counts tab and both downloads, for each zone's edges and for the two least alike depths. A download has a plain number, or nothing if the depth is undated. With no date in use, none of those mentions ages.
- In a drawing by depth, the scale of ages has the age at each labeled depth, and at the first and last dates in use.
- An edge between zones is exactly halfway, by depth, between their nearest depths. The two outer edges are at the first and last depths that reach the minimum.
- The years between the two least alike depths are the difference of their rounded ages.
- With two dates in use, anyone can draw the diagram by age, which their address keeps and nobody else sees. With fewer, their view goes back to depth, and stays there until they switch again.
- A drawing by age leaves out undated depths, and the page says how many. The zones, their numbers and the columns' scales stay those of the whole core. A zone is cut off where the drawing ends. One that lies wholly above or below the drawn depths isn't drawn, nor is the band of greatest change if either of its depths is undated, and the tree keeps the forks that join drawn depths.
