# Reviews

## 2027-01-08, of 2fcc127
One bug was found, in imports. None was found in the sums, the rounding or who sees what.

### Bug: an import with ditto marks loses trees, with no warning
**Input.** In a plot's first survey, import this. The crew has written `"` for “the same species”.

    Tag,Volume,Species
    1,2.1,Oak
    2,3.2,"
    3,1.5,"
    4,2.0,Ash

**The right answer** is four trees and 8.800 m³, or a refusal. NOTES.md says that an import records all of its rows or none. Strict CSV does let a quoted cell run over several lines, but nobody means tree 3's row as tree 2's species. With just one such mark, the file is refused.

**What it did.** The preview said “0 matched · 3 new · 0 still missing”, and the import succeeded. Tree 3 wasn't recorded, and tree 2's species was “3,1.5,”. The survey was published at 7.300 m³, and at the next one tree 3 counted as 1.500 m³ of New trees. Rows with tabs between their cells are lost in the same way. In a later survey an old tree would be flagged as missing, but nothing flags a new one.

### For the owner to decide
Each of these was seen. The written rules allow it, but it could hurt a user.

1. **Should a published correction be correctable?** A tree is 5.000 in 2010. In 2015 the crew corrects that to 0.540, meaning 5.400, and it's 6.000 in 2020. From 2015 on, growth is +5.460 where it should be +0.600. The 2020 survey can only correct 2015's own volume.
2. **Should a mistake be correctable further back?** A tree is published as 50 and then 51, and the third survey finds 5.2 and corrects the 51 to 5.1. From the second survey on, growth is −44.8, and there's no correction.
3. **Should an overlooked tree that was published as new be correctable?** An import, or Enter on the sheet, records an 8 m³ tree with an unused tag as new. The next survey can't make that a correction: “Tree 2 already had that volume in the previous survey.”
4. **Should a plot's page mark a survey that was corrected later?** With 5, then 55, then 6 with the 55 corrected to 5.5, its table still has growth of +50.000 for the second survey. That survey's report points to the correction, but its row doesn't.
5. **Should mending a wrong striking off or retagging keep the trees' growth?** A tree that grew from 5 to 8, and was wrongly struck off on the way, shows +1 of growth and +2 of corrections. Two trees whose tags were swapped, and mended as README.md says, show +0.7 of their +3.4 as growth.
6. **Should an import refuse more files?** These were all taken with no warning:
   - `Tag,Previous volume (m³),Species,Volume (m³)` records the old volumes again, so growth is 0.
   - A tree with a volume, and “felled” or “Dead standing” in a Status column, is recorded as standing.
   - Rows tagged “Grand-total”, “Avg” and “Max” become trees.
   - A quoted “1,200” is 1.200 m³, though a typed “1,250” is refused as ambiguous.
   - With no heading row, a diameter of 45 is 45 m³.
7. **Should retagging keep a tree's species?** The sheet keeps the last species that was typed, so tag 601 was recorded as a new Larch. Once it was named as tree 6's new tag, that Yew was published as a Larch.
8. **Which setting is “the browser's language”?** A Chromium that's in English, but asks for pages in German, shows a statement as “17,0 m³” and refuses a typed “4,25”, asking for a number such as 0.500. One that's wholly in German takes “4,25”, as README.md says.

### What was tried
All of it was on the built server, and the screens were in Chromium.
- **Sums:** 120 random plots with corrections, strikings off, trees brought back, retaggings and surveys on the same day. Their 1,440 periods matched a separate model of NOTES.md, and every tag opened its tree's whole history.
- **Rounding:** 234 rows and charts, with many halves, had the nearest tenths and added up. Also 11 languages, a phone's width, and a change of period while sorted.
- **Access:** another owner, a visitor, a plot sold while it was on screen, and joining with an invited address. An owner's open page was sent nothing during fieldwork.
- **Working together:** 20 entries at once for five trees, two people editing or clearing one entry, a change while the Publish dialog was open, a repeated publication, a slow or lost network, a reload while typing, and a killed server.
- **Files:** some 45 odd imports, and a download with a formula for a species.
- **Size:** 2,000 trees with every text at its longest, and an owner with 40 plots of 2,000 trees and ten surveys. That statement took 0.3 s.
