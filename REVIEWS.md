# Reviews
Both bugs below have since been fixed. Question 9 was answered by repeats, and question 10 by naming the dropped columns, as NOTES.md says. The owner has left the other questions as built.

## 2027-01-08, of 2fcc127
One bug was found, in imports. None was found in the sums, the rounding or who sees what.

### Bug: an import with ditto marks loses trees, with no warning
**Input.** In a plot's first survey, import this. The crew has written `"` for “the same species”.

    Tag,Volume,Species
    1,2.1,Oak
    2,3.2,"
    3,1.5,"
    4,2.0,Ash

**The right answer** is four trees and 8.800 m³, or a refusal. NOTES.md says that an import records all of its rows or none. Strict CSV does let a quoted cell run over several lines, but nobody means tree 3's row as tree 2's species. With just one such mark, the file is refused.

**What it did.** The preview said “0 matched · 3 new · 0 still missing”, and the import succeeded. Tree 3 wasn't recorded, and tree 2's species was “3,1.5,”. The survey was published at 7.300 m³, and at the next one tree 3 counted as 1.500 m³ of New trees. Rows with tabs between their cells are lost in the same way. In a later survey an old tree would be flagged as missing, but nothing flags a new one.

### For the owner to decide
Each of these was seen. The written rules allow it, but it could hurt a user.

1. **Should a published correction be correctable?** A tree is 5.000 in 2010. In 2015 the crew corrects that to 0.540, meaning 5.400, and it's 6.000 in 2020. From 2015 on, growth is +5.460 where it should be +0.600. The 2020 survey can only correct 2015's own volume.
2. **Should a mistake be correctable further back?** A tree is published as 50 and then 51, and the third survey finds 5.2 and corrects the 51 to 5.1. From the second survey on, growth is −44.8, and there's no correction.
3. **Should an overlooked tree that was published as new be correctable?** An import, or Enter on the sheet, records an 8 m³ tree with an unused tag as new. The next survey can't make that a correction: “Tree 2 already had that volume in the previous survey.”
4. **Should a plot's page mark a survey that was corrected later?** With 5, then 55, then 6 with the 55 corrected to 5.5, its table still has growth of +50.000 for the second survey. That survey's report points to the correction, but its row doesn't.
5. **Should mending a wrong striking off or retagging keep the trees' growth?** A tree that grew from 5 to 8, and was wrongly struck off on the way, shows +1 of growth and +2 of corrections. Two trees whose tags were swapped, and mended as README.md says, show +0.7 of their +3.4 as growth.
6. **Should an import refuse more files?** These were all taken with no warning:
   - `Tag,Previous volume (m³),Species,Volume (m³)` records the old volumes again, so growth is 0.
   - A tree with a volume, and “felled” or “Dead standing” in a Status column, is recorded as standing.
   - Rows tagged “Grand-total”, “Avg” and “Max” become trees.
   - A quoted “1,200” is 1.200 m³, though a typed “1,250” is refused as ambiguous.
   - With no heading row, a diameter of 45 is 45 m³.
7. **Should retagging keep a tree's species?** The sheet keeps the last species that was typed, so tag 601 was recorded as a new Larch. Once it was named as tree 6's new tag, that Yew was published as a Larch.
8. **Which setting is “the browser's language”?** A Chromium that's in English, but asks for pages in German, shows a statement as “17,0 m³” and refuses a typed “4,25”, asking for a number such as 0.500. One that's wholly in German takes “4,25”, as README.md says.

### What was tried
All of it was on the built server, and the screens were in Chromium.
- **Sums:** 120 random plots with corrections, strikings off, trees brought back, retaggings and surveys on the same day. Their 1,440 periods matched a separate model of NOTES.md, and every tag opened its tree's whole history.
- **Rounding:** 234 rows and charts, with many halves, had the nearest tenths and added up. Also 11 languages, a phone's width, and a change of period while sorted.
- **Access:** another owner, a visitor, a plot sold while it was on screen, and joining with an invited address. An owner's open page was sent nothing during fieldwork.
- **Working together:** 20 entries at once for five trees, two people editing or clearing one entry, a change while the Publish dialog was open, a repeated publication, a slow or lost network, a reload while typing, and a killed server.
- **Files:** some 45 odd imports, and a download with a formula for a species.
- **Size:** 2,000 trees with every text at its longest, and an owner with 40 plots of 2,000 trees and ten surveys. That statement took 0.3 s.

## 2027-01-08, of f6fbf3c
This looked where the review above didn't. One small bug was found, in searching. The code hasn't changed since that review, so its bug and its questions still stand.

### Bug: Search doesn't find a tree by a tag with leading zeros
**Input.** Import `007,5,Oak` and `017,3,Ash` in a plot's first survey, and publish it. In the second, import this:

    Tag,Volume,Species,Former tag
    007,6
    0501,4,,017

Type `007`, `017` or `0501` in Search, on the crew's sheet or in the published report.

**The right answer** is that tree's row. NOTES.md says that the leading zeros of an all-digit tag don't matter, and that searching for either of a retagged tree's tags finds it. The sheet's Tag box and a tree's address both take `007`.

**What it did.** All three searches gave no rows, on both screens, as if the survey had no such tree. `7`, `17` and `501` find them. No figure is wrong.

### For the owner to decide
Each of these was seen. The written rules allow it, but it could hurt a user. The numbers go on from the list above.

9. **Should a published harvest be correctable?** A tree is published as 50, meaning 5, and is harvested in 2015. In 2020 the crew corrects it to “harvested, and really had 5”. From 2015 on, the statement then has growth of −45 and no correction. The plot's rows have harvests of both −50 and −5. This is question 2 again, but here making the correction is what puts the mistake into growth. And if the tree was a neighbor's, it can't be struck off, with a corrected volume or without.
10. **Should an import refuse columns that it doesn't read?** A tree was published as 6. Under `Tag,Volume,Species,Corrected previous volume (m³),Reason,Note`, its row gave 60, corrected 58, a reason and a note. The last three were dropped with no warning, so the sheet had growth of +54 where the crew meant +2.
11. **Should a published date be correctable?** Once a survey of 2016 is published as 2026, the plot's survey of 2021 is refused, unless it's given a false date too.
12. **Should an import's check of the species change?** It refuses a numeric species code, such as `202`, even under the heading “Species” with tabs between the cells. Yet it takes `101, 2,35 Oak` as 2.000 m³ of “35 Oak”.
13. **Should Enter say so when a tag already has an entry?** With tree 3 at 6, typing 3, 7 and Enter saves nothing and gives no error. The boxes stay filled, but the line below is the one that follows a save: “Tree 3 (Oak) is recorded at 6.000 m³.”
14. **Should a published report keep its credits?** A crew member renamed themselves “Chief forester”, and an owner's earlier report then credited its measuring to that name.
15. **Should disabling a chief forester end the invitations that they sent?** One invited a second address as a chief forester, and was then disabled. The link still worked. The invitation is listed under People, where it can be withdrawn.
16. **Should the download's tags be left plain?** Tag A-1 is written as `'A-1`, which keeps a spreadsheet from converting it. An import refuses a tag that's copied from there.

### What was tried
All of it was on the built server, and the screens were in Chromium.
- **Releases:** upgrades from 8a2b002 and e4c1c83 kept every figure. A page left open through one couldn't erase a former tag, and going back was refused, as README.md says.
- **Saved data:** a file that was halved, emptied, missing or had a bit flipped stopped the start, and so did a second server. With no room to write, entries were refused, and each one that had been accepted was kept.
- **Accounts:** inviting an existing or disabled address, two chief foresters removing each other at once, a demotion or a sign-out with a dialog open, another's idempotency key, calls from another site, first screens as the server draws them, and a changed ADMIN_EMAIL.
- **The sheet:** typing ahead on a slow network, which warns of missed keys. Also 17 ways to write a volume in eight languages, changing a finding back and forth, double presses, Back and Forward between surveys, and an entry that comes in while Discard or Hand in is being confirmed.
- **Tables and files:** sorting, filters, searches, 17 odd tags through a report, their histories and the download, and chosen files in other encodings and line endings.
- **Dates and looks:** the time zones furthest ahead and behind, dark mode, and the sheet at 360 px.
- **Size:** 1,200 accounts, an owner with 600 plots, and a plot of 2,000 trees with 20 surveys. An entry on that plot took 0.3 s, with the browser slowed to a phone's speed.
