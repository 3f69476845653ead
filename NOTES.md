# Notes

## Open questions
There are none.

## Rules that must always hold
Who may see and do what:
- An **owner** sees only the published surveys of their own plots, and changes nothing. They can't tell that a survey is under way.
- The **survey crew** sees every plot and survey. They start surveys, record trees, correct the previous survey, and hand their work in.
- A **chief forester** can do all that the crew can. Only they add and change plots, send a survey back, discard it, publish it, and give out roles.
- A sold plot takes its history with it. The new owner sees all of its published surveys, and the former owner sees none.
- A plot can only be given to an owner's account. An owner who is later made crew or chief sees what any forester does.
- A visitor who hasn't signed in sees nothing.

The book:
- Over any period, the old total plus the listed changes equals the new total exactly, and both totals are as published. The figures that a statement shows add up too, with any “Rounding” that it lists.
- Rounding is only for show, and changes no saved volume, report or download. An old or new total on a statement is the published total, to the nearest tenth.
- Over any period, a corrected mistake never counts as growth: however wrong the figure was, the owner sees the same growth. There are two exceptions. A tree that was wrongly struck off in the period has its earlier growth shown as a correction. And one that was wrongly dead or harvested, and is next entered the same way, is taken for a repeat, so some of its growth shows under another cause.
- A corrected volume for a dead or harvested tree gives the same figures whether it came with that entry or in a repeat, over any period that has both.
- Whatever volumes were published for a tree before it was struck off, the owner sees the same growth over a period that includes the striking off.
- A tree that was overlooked never counts as a new one.
- Retagging moves no figure. Every total and change, in a survey or over any period, is what it would be had each tree kept its first tag.
- Within a plot, a tag only ever means one tree.
- A survey can't be published with a tree counted twice, or while a tree that stood in the previous one is unaccounted for.
- A published survey is never changed or removed. Its mistakes are corrected in the next one, with a reason.
- A plot has one survey under way at a time, and its surveys are in the order of their dates.
- An import that's accepted leaves an entry for every line that isn't blank or its heading row.
- Nobody overwrites a colleague's entry, or publishes figures, that they haven't seen.

## Other rules
- A volume is in cubic meters, from 0.001 to 2,000, with up to three decimals. A plot has up to 2,000 trees in a survey.
- Every volume that a screen shows has the marks of the browser's language, in sentences and on a chart's scale too. Dates are in the browser's kind of English. Refusals, the import and the download don't follow the browser, and nor does a saved volume in a box for typing, or in that box's notice that a colleague has changed it.
- A typed volume that the browser's language makes ambiguous is refused.
- A tag has up to 12 letters, digits and dashes, and needs no digit, so an import takes “Plot,12” for a tree. Its case doesn't matter, and nor do the leading zeros of one that's all digits.
- Search, on the sheet and in a report, finds the rows that have each word that's typed. A word with leading zeros also finds the tree whose tag or former tag it is, so “007” finds trees 7 and A-007, but not 17 or 70.
- A shrinking tree doesn't stop a survey from being published. The chief forester is warned, and the loss lowers growth unless the crew corrects the old figure.
- The trees of a plot's first survey count as new trees, and the owner is told so. A first survey may have no trees, as for bare land.
- A dead or harvested tree is lost at its previous volume, after any correction.
- A tree that should never have been counted is struck off, which is a correction and not a death.
- An entry is a **repeat** if it says dead and the tree's latest earlier entry did too, or if both say harvested. A period that has both counts as if the earlier entry had given the repeat's corrected volume, and the repeat weren't there. Of several repeats, the last decides. In any other period, in a report and on the plot's page, a repeat is a correction and a loss of that volume.
- Over a period, each tree counts from its start to its last entry, going by the published surveys:
  - One that's in the old total starts at that volume as corrected, and the difference is a correction.
  - A new one starts at its first volume as corrected, which is its share of New trees.
  - One that's first entered as overlooked or brought back starts at the earlier volume in that entry, which is a correction.
  - Its growth runs to its last volume as corrected. If it ends dead or harvested, it's lost at that volume.
  - Once it's struck off, its share of the old total comes off as a correction, and none of its earlier figures count in that period again.
  - If it's then brought back, it starts at the earlier volume in the entry that last brought it back from being struck off. That's a correction too, and never New trees.
- The note under a period's chart says: “Mistakes that were both made and corrected within this period are left out, except that an overlooked or struck-off tree may show under Corrections.”
- “Was it overlooked?” opens a tree's entry as a correction, which the crew can untick. A volume that they had begun to type isn't carried over.
- A tag that was dead, harvested or struck off is never given to a new tree. It can only come back as a correction.
- A tree is brought back if its latest earlier published entry, however long ago, was dead, harvested or struck off. Only a tree that no earlier survey had, under any tag, is overlooked. In every survey, including those that are already published:
  - Its status is “Brought back” where an overlooked tree's is “Overlooked”. So one that's dead, harvested or shrinking says that instead.
  - It “had been reported as dead”, “had been reported as harvested” or “had been struck off”, going by that entry, where an overlooked tree “was left out”.
- If the crew leaves the species of a tree that's brought back or retagged blank, or types only spaces, it's recorded with the last one that any published entry gave it. Entries that are already saved keep their species.
- Only the previous survey can be corrected. Its report stays as it was published, and points to the next one.
- A survey's date is from 1900 to today, wherever on earth that's latest. It may be the same as the previous survey's.
- Handing in takes a complete survey, and locks it until it's sent back. A chief forester may publish one that hasn't been handed in, or that they measured themselves.
- An import's heading row is a first row that starts with the heading “Tag”, in any case. Other headings, such as “Tree,Volume”, are read as a tree, so that file is refused for its first row.
- An import's row is one line, and one with only empty cells is blank. A file in which a quoted cell runs past the end of its line is refused: “Line 3 can't be read. Check its quotation marks.” That names the line where the first such cell opens, unless an earlier line can't be read either.
- An import records all of its rows or none. It skips a row whose finding is already recorded, and is refused if one disagrees. A row also disagrees if it names a former tag that the entry doesn't have.
- The preview of a file that can be read adds “Not imported: Note, column 6”. That lists, in order, each column after the third that has something in any tree's row, other than the one that former tags are read from. One with no heading goes by its number. With none, it adds nothing, and it never stops an import.
- An import is refused if a row has a volume, and “dead” or “harvested” in a later column, other than its former tag's.
- An import is refused if a row's tag is Total, Totals, Subtotal, Sub-total, Sum, Mean, Average or Count. Such a tag can still be typed.
- A report credits everyone who made an entry or ran an import, even if none of theirs was kept.
- A click outside a dialog doesn't close it. Cancel and Escape do, and discard what was typed.
- An owner's plots have different names. An invitation can't be withdrawn from someone who has a plot.

A statement's figures:
- The four figures at the top, the chart's amounts and “Plot by plot” always have one decimal, for any period and whoever opens it. Every other screen has three, and so does the download.
- Each is rounded from its exact value to the nearest tenth, with halves going away from zero. So the plots' rows may not sum to the chart, nor the chart's causes to “Change in the forest”.
- A change that rounds to zero is “0.0”, with no sign. A dash in the table means exactly zero.
- The chart's bars and scale, and the table's sorting, go by the exact volumes.
- If the rounded figures at the top, on the chart or in a plot's row don't lead to their new total, the difference is listed just before it, as “Rounding”. Each of those has its own. It has no bar, and the table only has that column if a row needs it.

Retagging:
- An entry may name a **former tag**, which is read like any tag. It's then the same tree, and is checked, flagged and counted just as it would be under that tag. So it counts once toward the 2,000, and a tree that was written off can come back under a new tag, with a correction.
- The crew can start from the new tag, with the missing trees suggested, or from the missing tree. They can add, change or remove the former tag of a saved entry. Removing it, or clearing the entry, undoes the retagging. A species that was filled in stays until they change it.
- An entry is refused with the first of these that applies, and then by the other checks, whose messages name its former tag if it has one:
  1. Its tag, or else its former tag, was replaced in a published survey or by another entry: “Tree 17 has been retagged as 501.” This names the latest tag, published or in another entry, and applies to corrections too.
  2. It has a former tag, and a published survey has its own tag: “Tag 19 has been used before.”
  3. No published survey has its former tag: “No earlier survey has tree 99.”
  4. Its former tag has an entry in this survey: “Tree 18 already has an entry.”
  5. It has a former tag, and isn't standing: “Only a standing tree can be retagged.”
- An import's former tags are in the first column headed “Former tag”, in any case, from the fourth on. A blank cell gives none. The order of the rows only decides which refusal is given. The preview counts a row that has a former tag as matched, and its tree as not missing.
- On the sheet and in that survey's report, the tree has one row, under its new tag, with “formerly 17”. Searching for either tag finds it. Earlier reports keep their tags.
- The report, and the crew's preview of it, list “Tree 17 is now tree 501” under “Retagged trees”, if there are any. The download's last column is “Former tag”.
- Any of a tree's published tags opens its whole history, which is titled with the latest and says where each tag changed.
