# Survey Book

A forest survey book that explains each change in an owner's timber volume as growth, death, harvest, new trees or corrected measurements.

- The **survey crew** records each tagged tree, one at a time or from a spreadsheet. Tags are matched with the previous survey, missing and shrinking trees are flagged, and old mistakes are corrected with a reason. A tree that has lost its tag gets a new one, and keeps its history.
- A **chief forester** keeps the plots and the accounts, and publishes a survey or sends it back.
- An **owner** sees a chart from the old total to the new, for all of their plots or for one, and can follow it down to a single tree. Their statement is rounded to a tenth of a cubic meter, and lists any difference that makes as “Rounding”. Every other screen is to the liter, and all of them write volumes in the browser's language.

## Limits
- The book can't know whether a mistake goes further back than the survey that was corrected. A figure that nobody corrected is taken as right.
- Striking a tree off voids its earlier figures, right or wrong. So if it was wrongly struck off and is brought back, a period that includes the striking off shows its earlier growth as a correction.
- A dead or harvested tree's volume is corrected by a *repeat*, which enters it the same way again. A tree that was wrongly entered as harvested, and later really was, looks just the same. So does one that was wrongly dead and later died, or that's found standing after a repeat. Over a period that has both entries, some of its growth shows under Corrections or New trees. Any other tree that was wrongly dead or harvested keeps its growth.
- A published retagging can't be undone. If it joined the wrong trees, the crew strikes that tree off, and enters the real ones as overlooked, under unused tags.
- An import reads each volume from the second column, in cubic meters, and the species from the third. If the file starts with a heading row, whose first heading is “Tag”, nothing is recorded unless both of these hold, in any case of letters:
  - The second heading is “Vol” or “Volume” alone, or contains “vol” and ends in “(m³)” or “(m3)”.
  - The third is absent or blank, or contains “species”.
- An import only retags trees if it has a heading row, with “Former tag” over its fourth column or a later one. It reads no other later column, so it takes no corrections or notes. Its preview names the columns that it leaves out.
- A column with no heading can't be checked. So in a file with no heading row, a diameter or cubic feet in the second column is taken for cubic meters. Whatever is in a third column with no heading is taken for the species.
- An import only knows a row of totals by a few English words.
- A typed volume is read in the browser's language, and refused if that makes it ambiguous. In German, 4,255 and 4.255 could each be thousands, so add a zero and type 4,2550. Two decimals, as in 4,25, need nothing more, and nor does an import.

## Starting it
    ADMIN_EMAIL=you@example.com ADMIN_PASSWORD=… stet run --watch

Open http://127.0.0.1:8081 and sign in as that first chief forester. Invite an owner and a crew under People, add a plot, and start its survey. Until mail is set up, each invitation is printed in the terminal. Any chief forester can demote or disable another.

`stet prove` checks the claims, and `stet test --scripts` runs the tests. They need Node 22.15 or later, Chromium and Python 3.

## What's proved
The proofs cover what the server saves and replies, and the arithmetic of rounding. They trust Stet's store and its sign-in, and say nothing of a call that panics.

They also take the crew's entries as given. A tree only counts as overlooked, corrected or retagged if its entry says so. Turning a file or a form into entries is only tested, and so is all that the page shows.

A *report* explains one survey, and stays as it was published. A *statement* explains an owner's plots over a *period*, which runs up to each plot's latest survey.

**For every change to saved data,** including any that's added later (src/state.stet):
- No survey is published unless it accounts for every tree that stood in the previous one, under its tag or a new one.
- None is published with a retagged tree entered twice, or given a tag that the previous survey had. Each publication checks this.
- A published survey is never changed or removed, and a plot's surveys are numbered from 1 with no gap.
- Only a chief forester changes a plot, or publishes, discards or sends back a survey. Only foresters change one that's under way.
- A survey that's handed in keeps its entries and its date. Every change to one that's under way raises its revision.

**For what an owner is sent** (src/reports.stet, src/statements.stet and src/plots.stet):
- In every report and statement, the old total plus the five changes equals the new total exactly, before any rounding. Both totals are the sums of the standing trees, as published.
- A report compares the survey that was asked for with the one before it. The list of plots has each one's latest published total.
- A statement has each of the owner's plots once, and no others. It covers each plot's surveys from the chosen year on, or else just its latest.
- Each of a plot's five changes is the sum over its trees, and each of a statement's is the sum over its plots.
- A period of one survey has the same totals and changes as that survey's report.

**For rounding a statement** (site/src/rounding.stet):
- A volume goes to its nearest tenth, with halves going away from zero. One that's shown to the liter isn't changed.
- “Rounding” makes up the difference between the rounded figures and their new total. It can't hide exact figures that don't add up.
- On the chart or in a plot's row, it's at most 0.3 m³ either way.

**For each tree** (share/lines.stet, src/matching.stet, src/objections.stet, src/write_offs.stet and src/proofs/periods.stet):
- It's counted once, and only ever compared with the tree that had its tag, or its former tag if it names one.
- Its five changes, in a survey or over a period, are as NOTES.md gives them. So growth runs between corrected volumes, only a dead tree is a death, only a felled one is a harvest, and one that ends struck off is only a correction.
- A statement shows the same growth however wrong a tree's published volume was, as long as the very next survey gave the right one. That includes a tree that was wrongly entered as dead or harvested. It leaves out one that was wrongly struck off within the period, and any mistake that changes which of the period's entries are repeats. The mistaken survey's own report, and its row on the plot's page, keep the growth that was published.
- A corrected volume for a dead or harvested tree gives that tree the same figures whether it came with that entry or in a repeat, over any period that has both.
- If a tree was struck off within the period, its volumes before then make no difference to a statement's growth.
- A tree that's entered as overlooked never counts as new, in a report or a statement. Nor does one that's struck off in the period and brought back.
- The check on the crew's entries refuses the tag of a tree that was dead, harvested or struck off, unless it comes back as a correction. Retagging aside, it accepts any finding with no correction for a tree that stood last time, and any unused tag for a new tree.
- It's marked as brought back exactly when its last published entry before that survey was dead, harvested or struck off. The mark says which.
- It's flagged as missing exactly when it stood last time and has no entry under either tag, and as shrinking exactly when it lowers the survey's growth.

**For retagging** (src/retags.stet, src/objections.stet and src/proofs/retagging.stet):
- Retagging moves no figure. A report's or a statement's totals and changes are what they would be had each tree kept its first tag.
- The check on entries refuses them exactly when one breaks a rule on retagging in NOTES.md, or fails the other checks under its former tag. So the order of an import's rows doesn't decide whether it passes. Which refusal is given, and its words, are only tested.
- In surveys that passed that check, a tag only ever means one tree, no two entries of a survey are of one tree, and a tree that had any tag before a period isn't new in it. That a survey passes is checked as it's published.
- A tree's history has no other tree's entries.

**For who sees what** (src/access.stet and src/privacy.stet):
- An owner can open their own plots, their own statement and those plots' published surveys, and nobody else's. A forester can open everyone's.
- An owner gets the same answers whether or not a survey is under way, and whatever is in it. That's proved of the eight queries that an owner can send today, but not of how long they take.

**For working together** (src/fieldwork.stet and src/review.stet):
- A survey is only published at the revision that the chief forester's request names, and a sheet's figures are those of its revision. That the page names the one that they saw is only tested.
- An entry only replaces the one that its maker saw, and changes no other tree's in that survey. An import replaces none.
- After an import is accepted, every tree that was read from its file has an entry, with the file's finding. That every line is read is only tested.
- A typed entry is saved as it was entered, except that its former tag is read as any tag is, and a blank species may be filled in for a tree that's brought back or retagged. That it's filled in, and with which species, is only tested.

## What's checked or only tested
Each save is checked, though it isn't proved, for these: a plot has one survey under way, a plot with surveys isn't removed, only a chief forester sets someone else's name, and a published survey's date, tags and corrections fit the earlier ones. The proofs about statements rely on that check of dates. Each statement also checks that no survey has a tree twice under its first tag.

The server won't start on an older release's data if a plot's surveys have a gap, are out of date order or have a tree missing or counted twice. It doesn't look again at data from a release that had this same check. A release from before retagging can't open data that has a former tag, so going back to one takes a backup.

The rest is only tested. That includes:
- that a valid entry, import or publication is accepted, and that both ways of recording go through the check on entries
- reading a tag or a file, the limits on dates and trees, and that handing in takes a complete survey
- that a tree's history leaves out no survey, a survey's count of trees, and a report's pointer to a later correction
- that fieldwork leaves no trace elsewhere, that an owner's mutations give nothing away, and that an owner can't tell when another's survey is published. These are tested by comparing replies with the secret and without
- accounts and roles, races, crashes, and all that the page draws or sends.

## The code
share/ has what the server and the page both know about trees. src/ is the server, src/proofs/ has the proofs about periods and retagging, and src/scenes/ has the tests that use the page. site/src/ is the page, with a file for each screen.

Its tables, dialogs, menus, tabs, toasts, suggestions of species and tags, and file button are Stet's. Three parts were left:
- data_table's grid, since crews work on phones, and a correction needs its volume and its reason entered together.
- The upload queue, since an imported file is read in the page, to be checked before it's sent.
- The searchable select for a plot's owner, since the browser's own select serves an office's few dozen.

Stet has no part for charts, so the waterfall is drawn here.

## Putting it online
Stet's pages are experimental, and `stet doc KNOWN.pages` lists their known bugs.

For a hosting service, run `stet release --verify --target x86_64-linux-gnu` and then `stet deploy docker`, which adds a Dockerfile and out/backup. Ship everything in out/, and give it these settings. `stet doc DEPLOY BACKUPS` has the rest.
- HOST=0.0.0.0 serves other machines, and PORT is 8080 by default. HOSTS lists the names that people call it by, separated by commas, such as notes.example.com or a router's nas.lan or nas.fritz.box. The server refuses any other, apart from an address or a local name such as localhost.
- STET_BEHIND_PROXY=https says that a proxy in front of it handles TLS. With no proxy, as on a local network, set it to `none`. Passwords and cookies then travel unencrypted.
- DATA is the folder that it saves in, which has to be on a disk that lasts. After the first start, set DATA_THERE=1, so that it won't start empty if that disk is missing. Back it up with `out/backup --from FOLDER --to NEW_FOLDER`, and never with cp.
- ADMIN_EMAIL and ADMIN_PASSWORD add a chief forester. Use an address that's yours, since its mail can reset the password. If no chief forester can sign in, a new address adds another.
- SMTP is the mail relay's HOST:PORT, and SMTP_LOGIN is user:password@HOST if it needs a login. MAIL_FROM is the sender's address, and SITE_URL is where a mail's links lead.
