# Notes
README.md explains the terms.

## Open questions
There are none.

## Rules that must always hold
Who may see and do what:
- An **owner** sees only the published surveys of their own plots, and changes nothing. They can't tell that a survey is under way. A visitor who hasn't signed in sees nothing.
- The **survey crew** sees every plot and survey. They start surveys, record trees, correct the previous survey, and hand their work in.
- A **chief forester** can do all that the crew can. Only they add and change plots, send a survey back, discard it, publish it, and give out roles.
- A plot can only be given to an owner's account, and takes all of its published surveys with it. Its former owner sees none. An owner who is later made crew or chief sees what any forester does.

The figures:
- Over any period, the old total plus the listed changes equals the new total exactly, and both totals are as published.
- Rounding is only for show, and changes no saved volume, report or download. A statement's totals are the published ones to the nearest tenth, and what it shows adds up, with any “Rounding” that it lists.
- Over any period, a corrected mistake never counts as growth: however wrong the figure was, the owner sees the same growth. The two exceptions are among README.md's limits: a tree that was wrongly struck off in the period, and a wrong death or harvest whose next entry is taken for a repeat.
- Whatever volumes were published for a tree before it was struck off, the owner sees the same growth over a period that includes the striking off.
- A corrected volume for a dead or harvested tree gives the same figures whether it came with that entry or in a repeat, over any period that has both.
- A tree that was overlooked never counts as a new one.
- Retagging moves no figure. Every total and change, in a survey or over any period, is what it would be had each tree kept its first tag.

The book:
- Within a plot, a tag only ever means one tree.
- A survey can't be published with a tree counted twice, or while a tree that stood in the previous one is unaccounted for.
- A published survey is never changed or removed. Only the next one can correct it, with a reason.
- A plot has one survey under way at a time, and its surveys are in the order of their dates.
- An import records all of its rows or none. One that's accepted leaves an entry for every line that isn't blank or its heading row.
- Nobody overwrites a colleague's entry, or publishes figures, that they haven't seen.

## Other rules

### Plots and surveys
- An owner's plots have different names. An invitation can't be withdrawn from someone who has a plot.
- A survey has up to 2,000 trees. Its date is from 1900 to today, wherever on earth that's latest, and may be the same as the previous survey's.
- The trees of a plot's first survey count as new trees, and the owner is told so. A first survey may have no trees, as for bare land.
- Handing in takes a complete survey, and locks it until it's sent back. A chief forester may publish one that hasn't been handed in, or that they measured themselves.
- A shrinking tree doesn't stop a survey from being published. The chief forester is warned, and the loss lowers growth unless the crew corrects the old figure.
- A report credits everyone who made an entry or ran an import, even if none of theirs was kept. If the next survey corrects it, it points to that one.

### Entries
- A volume is from 0.001 to 2,000 m³, with up to three decimals.
- A tag has up to 12 letters, digits and dashes, and needs no digit. Its case doesn't matter, and nor do the leading zeros of one that's all digits.
- A dead or harvested tree is lost at its previous volume, after any correction.
- “Was it overlooked?” opens a tree's entry as a correction, which the crew can untick. No link on the sheet carries over a volume that they had begun to type.
- A tag that was dead, harvested or struck off, however long ago, is never given to a new tree. Its tree can only be brought back. Where an overlooked tree is “Overlooked” and “was left out”, this one is “Brought back”, and “had been reported as dead”, “had been reported as harvested” or “had been struck off”, going by its latest earlier published entry. Either kind of tree has the status Dead, Harvested or Shrinking instead, if it's one of those.
- A blank species is filled in as the entry is saved. An imported tree takes the one that its tag had in the previous survey, even if that was blank. A tree that's brought back or retagged, and still has none or only spaces, takes the last one that any published entry gave it.

### Retagging
- A former tag is read like any tag. The tree is checked, flagged and counted just as it would be under that tag. So it counts once toward the 2,000, and can be brought back under a new tag.
- The crew can start from the new tag, with the missing trees suggested, or from the missing tree. They can add, change or remove the former tag of a saved entry. Removing it, or clearing the entry, undoes the retagging. A species that was filled in stays until they change it.
- An entry is refused with the first of these that applies, and then by the other checks, whose messages name its former tag if it has one:
  1. Its tag, or else its former tag, was replaced in a published survey or by another entry: “Tree 17 has been retagged as 501.” This names the latest tag, published or in another entry, and applies to corrections too.
  2. It has a former tag, and a published survey has its own tag: “Tag 19 has been used before.”
  3. No published survey has its former tag: “No earlier survey has tree 99.”
  4. Its former tag has an entry in this survey: “Tree 18 already has an entry.”
  5. It has a former tag, and isn't standing: “Only a standing tree can be retagged.”
- On the sheet and in that survey's report, the tree has one row, under its new tag, with “formerly 17”. The report, and the crew's preview of it, list “Tree 17 is now tree 501” under “Retagged trees”. The download's last column is “Former tag”.
- Any of a tree's published tags opens its whole history, which is titled with the latest and says where each tag changed.

### Imports
- **Rows.** A row is one line, and one with only empty cells is blank. If a quoted cell runs past the end of its line, the file is refused: “Line 3 can't be read. Check its quotation marks.” That names the line where the first such cell opens, unless an earlier line can't be read either.
- **Headings.** A heading row is a first row that starts with “Tag”. Any other is read as a tree, so “Tree,Volume” is refused and “Plot,12” is recorded. A heading's case doesn't matter. The second has to be “Vol” or “Volume” alone, or contain “vol” and end in “(m³)” or “(m3)”. The third has to be absent or blank, or contain “species”. Former tags are in the first column headed “Former tag”, from the fourth on, where a blank cell gives none.
- **Refusals.** A file is refused if a row:
  - has a volume, and “dead” or “harvested” in a later column other than its former tag's
  - has the tag Total, Totals, Subtotal, Sub-total, Sum, Mean, Average or Count, though such a tag can be typed
  - disagrees with its tree's entry, by its finding or by naming a former tag that the entry doesn't have. A row that agrees is skipped.

  The order of the rows only decides which refusal is given.
- **The preview** counts a row that has a former tag as matched, and its tree as not missing. It adds “Not imported: Note, column 6” for the columns that are left out and have something in any tree's row. They're in order, one with no heading goes by its number, and they never stop an import.

### Periods
- Each tree counts from its start to its last entry, going by the published surveys:
  - One that's in the old total starts at that volume as corrected, and the difference is a correction.
  - A new one starts at its first volume as corrected, which is its share of New trees.
  - One that's first entered as overlooked or brought back starts at the earlier volume in that entry, which is a correction.
  - Its growth runs to its last volume as corrected. If it ends dead or harvested, it's lost at that volume.
- **Striking off** is a correction and not a death. The tree's share of the old total comes off, and none of its earlier figures count in that period again. If it's then brought back, it starts at the earlier volume in the entry that last brought it back from being struck off. That's a correction too, and never New trees.
- An entry is a **repeat** if it says dead and the tree's latest earlier entry did too, or if both say harvested, even if the tree is later found standing. A period that has both counts as if the earlier entry had given the repeat's corrected volume, and the repeat weren't there. Of several repeats, the last decides. In any other period, in a report and on the plot's page, a repeat is a correction and a loss of that volume.
- The note under a period's chart says: “Mistakes that were both made and corrected within this period are left out, except that an overlooked or struck-off tree may show under Corrections.”

### Rounding
- On a statement, the four figures at the top, the chart's amounts and “Plot by plot” have one decimal, whoever opens it. Every other screen has three, and so does the download.
- Each is rounded from its exact value, with halves going away from zero. So the plots' rows may not sum to the chart, nor the chart's causes to “Change in the forest”. The chart's bars and scale, and the table's sorting, go by the exact volumes.
- A change that rounds to zero is “0.0”, with no sign. A dash in the table means exactly zero.
- The figures at the top, the chart and each plot's row have their own “Rounding”, just before the new total, and only if they need it. It has no bar, and the table only has that column if a row needs it.

### Screens
- Every volume that a screen shows has the marks of the browser's language, in sentences and on a chart's scale too. Dates are in the browser's kind of English. Refusals, the import and the download don't follow the browser, and nor does a saved volume in a box for typing, or in that box's notice that a colleague has changed it.
- Search, on the sheet and in a report, finds the rows that have each word that's typed, and finds a retagged tree by either tag. A word with leading zeros also finds the tree whose tag or former tag it is, so “007” finds trees 7 and A-007, but not 17 or 70. The list of plots can be searched by a volume as it's shown.
- A click outside a dialog doesn't close it. Cancel and Escape do, and discard what was typed.
