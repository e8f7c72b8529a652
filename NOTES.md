# Notes

README.md gives the method's other rules, and lists the known faults, where the count sheet falls short of these.

## Rules that always hold
Who may see and do what:
- A visitor sees nothing of the lab's work. People get in only by a lab head's invitation.
- No invitation outlasts its sender's time as a lab head. Disabling or demoting a head withdraws every unaccepted invitation that they were the latest to send, and restoring the head revives none.
- Everyone in the lab sees every core, slide, date and diagram, and who counted each slide. Only a lab head sees email addresses.
- Nobody changes or deletes a slide that isn't theirs, or enters one in another's name. That goes for a lab head too, who may count slides like anyone else.
- Nobody is given a name that someone else has, even someone who has left.
- Only a lab head changes the plant types, the minimum, the cores, their sampling steps or a date, or sets a slide aside.

The counts:
- Counts from one depth are added before percentages are taken.
- One tally is never pooled twice, however often it's saved. Separate tallies are separate slides, even with equal counts.
- A slide is saved only when its analyst asks, with the depth and counts that they entered for it.
- Every slide lies within a core that exists, and counts only plant types that are listed. So a lab head can't lose anyone else's counts by removing a plant type, or by removing or shortening a core.

The zones and the suggestion:
- A depth below the lab's minimum never shapes the zones, or decides which two depths are least alike.
- Every zone is an unbroken run of the remaining depths, and each of those is in exactly one zone.
- In the list and in both drawings, the two outer edges of the zones are at the first and last depths that reach the minimum. An edge between zones is exactly halfway, by depth, between their nearest depths.
- The suggested depth is a whole multiple of the core's sampling step, counted from 0 cm, and lies strictly between the two neighbors that are least alike. It's the one that's nearest to exactly halfway, and the shallower in a tie. If no multiple fits there, or no two depths differ, nothing is suggested, not even in the next least alike pair, and the Diagram tab says why.
- The step decides only the suggested depth, and the dates decide only ages. Neither changes a slide, a share, a zone's depths or which two depths are least alike.

The ages:
- Deeper mud never gets a younger age. A core's dates in use are at different depths and get strictly older downward, whatever their errors. A change that would break that is refused, and the message names the nearest date that it conflicts with.
- Every date lies within a core that exists, even one that's set aside. So a core can't be shortened past a date.

## Other rules
People:
- Everyone can change their own name, and their old slides then show the new one. The first lab head starts as "Lab head", and one that a later ADMIN_EMAIL adds gets a number if that name is taken.
- For people and for plants, names are the same if they differ only in capitals, spacing or invisible characters. Letters that merely look alike, such as a Latin and a Cyrillic a, make two different names.
- An invitation from before senders were recorded ends when any head is disabled or demoted. Someone who has only been invited as a head isn't one yet, so changing their account ends nobody's invitation.
- Someone who acts on what has changed since they saw it has to press again. That goes for:
  - setting a slide aside or putting it back, if it has been corrected or another head has decided on it;
  - acting on a date that another head has corrected, set aside or put back;
  - removing a core, if a slide has come or gone, or its number of grains or its dates have changed;
  - saving a tally again, if its slide has been corrected on another sheet.

Cores and slides:
- The minimum starts at 300 grains. It and the plant types are the same for every core. Only grains in the percentage total count toward it, added over all of a depth's slides.
- Depths are in centimeters, to one decimal place. Slides are from one depth only if those numbers are equal.
- A core's sampling step is from 0.1 to 10 cm, to one decimal place. It's 0.1 cm until a head sets another, which is then shown beside the length on the core's page.
- A slide has at most 99,999 grains of one type. It may have none at all, which records a barren depth.
- Slides that are set aside count toward a person's 3,000 in a core. A core that was saved with more still opens.
- A lab head may set a slide aside, with a reason that everyone sees. It isn't pooled until a head puts it back, even if its analyst corrects it.
- A core can be removed only if all of its slides are that lab head's own. They go with it, as do its dates.
- A lab head can load the sample core while the lab has no plant types or cores. Its slides are in that head's name, and one of its dates is set aside.

The count sheet:
- Until a tally is saved, it's kept on that device, and comes back after a reload. The first screen links to it, and its counts can still be read if its core or its slide has been removed, along with its depth if that was typed.
- Each tab keeps its own tally, and lists the others', which "Continue here" moves.
- A tally ends when the page says that it's saved, or when it's discarded. If a new slide's save has no answer after 45 seconds, the page says so, and the analyst can tally on.
- Once an earlier try has been saved, saving that tally again corrects that slide, also after a reload. The sheet says so however the tally began, even if it's only listed there. If the slide has since been deleted, the tally is saved as a new one.
- Take back undoes only grains that were tallied since that plant's count was last changed in another way.
- Text that isn't a count stays in its field, also after a reload, with a message once the analyst presses Enter or leaves it. Until it's corrected, no key, tap or Take back changes that plant's count, it adds nothing to the running total, and the slide can't be saved.
- Enter in a field or on the sound switch goes back to tallying, and never saves, whatever other keys are held.

The zones and the suggestion:
- "Most similar" is what pollen analysts know as CONISS. Each step merges the two neighboring groups whose merger adds least to the spread within groups.
- The number of zones that the counts support is found by undoing the merges from the last. Anyone can look at another number, which changes nothing for the others.
  - A split's size is what its merge added to the spread within groups. Its bar is its piece of the broken stick, taken of all the variation, or 0.05 if that's larger. Both are rounded to the nearest billionth.
  - A split that's larger than its bar is kept. Otherwise it's kept with the next split if their sizes add up to more than their two bars. Otherwise, or if there's no next split, the test stops.
- Zones are numbered from the oldest.
- A plant's share of a zone is the average of its shares at that zone's depths, each of which weighs the same. It's rounded once, after averaging, so it may not be the average of the rounded shares in the table.
- The two least alike depths are often at a zone's edge, but needn't be. Unlikeness runs from 0 to 2, and is compared to the nearest billionth, so two depths don't differ if theirs rounds to 0.
- If the suggested depth already has slides below the minimum, the Diagram tab asks for the grains that it lacks.

The drawing:
- The share of a plant type that's outside the total is its grains divided by that same total, so it can pass 100%.
- A plant type that hasn't been found in a core has no column in its diagram, but is in its tables.
- Only depths that reach the minimum set a plant column's scale, so a plant that's found only at other depths gets a 10% column. While no depth reaches the minimum, all of them set it.
- A depth below the minimum is drawn as rings, which the curves don't pass through. A share beyond its column's end is an arrowhead at that edge instead.

Dates and ages:
- A date has a depth, an age in whole years from −200 to 10,000,000, and optionally a ± error of 0 to 1,000,000 whole years and a label of up to 30 characters. Dates that are set aside count toward a core's 200.
- Any lab head can add, correct or remove any date, set it aside with a reason, enter it already set aside, or put it back. While it's set aside, it's listed and drawn with its own mark, shapes no age, and conflicts with nothing. Clearing its reason in a correction puts it back too.
- The years per centimeter from one date in use to the next are given to the nearest hundredth, or as "under 0.01".
- Ages are shown just while a core has a date in use, and also for depths below the minimum. They're beside the diagram's depths, in its readout, in an opened depth, in the Counts tab and both downloads, and given for each zone's edges and for the two least alike depths. A download has a plain number, or nothing if the depth is undated.
- In a drawing by depth, the scale of ages has the age at each labeled depth, and at the first and last dates in use.
- The years between the two least alike depths are the difference of their rounded ages.
- With two dates in use, anyone can draw the diagram by age, which their address keeps and nobody else sees. With fewer, their view goes back to depth, and stays there until they switch again.
- A drawing by age leaves out undated depths, and the page says how many. It has the zones, their numbers and the columns' scales of the whole core, but a zone is cut off where the drawing ends. One that lies wholly above or below the drawn depths isn't drawn, nor is the band of greatest change if either of its depths is undated, and the tree keeps the forks that join drawn depths.
