# Survey Book

Survey Book is a web app that tells forest owners why their reported timber volume has changed. It explains each change as growth, death, harvest, new trees or corrected measurements.

## What it's for
A **plot** is a piece of one owner's forest, in which each tree carries a numbered **tag**. Every few years, a survey crew visits the plot and makes an **entry** for each tree: its volume in cubic meters, or that it's dead or was harvested. Those entries are a **survey**. The crew types them on a screen called the **sheet**, or **imports** them from a spreadsheet. The sheet matches the tags with the previous survey's, and flags the trees that are missing or shrinking. The crew **hands the survey in**, and a chief forester either sends it back or **publishes** it. The owner sees nothing of it until it's published. The crew and the chief foresters are all **foresters**.

A published survey never changes, so the crew puts its mistakes right in the next one:
- A **correction** gives the volume that a tree really had in the previous survey, and a reason.
- A tree that every earlier survey left out was **overlooked**. It's entered with a correction, so that it doesn't count as new.
- A tree that should never have been counted, such as a neighbor's, is **struck off**.
- A tree that was dead, harvested or struck off is **brought back** by a later entry with a correction.
- A **repeat** enters a dead or harvested tree the same way again, in order to correct its volume.

A tree that has lost its tag is **retagged**. Its entry has a new tag and names its **former tag**, so the tree keeps its history.

An owner has two things to read, and each has a chart that leads from the old total to the new. A **report** explains one survey of one plot, tree by tree and to the liter. A **statement** explains all of their plots over a **period**, which is either each plot's latest survey or every survey from a chosen year on. A statement is rounded to a tenth of a cubic meter, and lists any difference that this makes as “Rounding”.

## From a new server to an owner's chart
You need Stet, and Node 22.15 or later. Start the server from this folder:

    ADMIN_EMAIL=you@example.com ADMIN_PASSWORD=a-long-password stet run

Once it's listening, open http://127.0.0.1:8080 and sign in with that address and password. You're now the first chief forester, who can also do the crew's work.

1. **Invite an owner.** Under People, click “Invite someone”, enter `Ann` and `ann@example.com`, and click “Invite”. Mail isn't set up yet, so the terminal prints her link, which has `/reset#` in it. You'll need that in step 6.
2. **Add her plot.** Under Plots, click “Add a plot”. Name it `Ridge`, choose Ann as its owner, and click “Add”.
3. **Publish the first survey.** Click “Start a survey”, set the date to June 1, 2020, and click “Start”. Click “Import”, paste these rows, and click “Record them”. Tree 2 really has 3 m³, but the crew has written 30.

       1,4,Oak
       2,30,Oak
       3,2,Ash
       4,5,Yew

   Click “Publish” and then “Publish it”. The report shows 41.000 m³ in 4 trees.
4. **Record the second survey.** Click “Ridge” to go back to the plot. Start a survey for June 1, 2025, and import these rows:

       1,4.5
       2,3.2
       3,dead
       4,harvested
       5,0.3,Birch

   The sheet flags tree 2 as shrinking, since it seems to have lost 26.800 m³.
5. **Correct the mistake.** Click the 2 under “Shrinking”, and tick “The previous volume was a mistake”. Say that it really had `3`, give `A slipped decimal point` as what went wrong, and click “Save”. Publish this survey too. Its report says “Tree 2 was reported as 30.000 m³, but had 3.000”.
6. **See it as the owner.** Open Ann's link, and set her password to `anns-long-password`. Click “Sign in with it”, and sign in as `ann@example.com`. Her statement's chart has these figures, in which the mistake is a correction and takes nothing from growth:

   | Old total | Corrections | Growth | New trees | Death | Harvest | New total |
   |-|-|-|-|-|-|-|
   | 41.0 | −27.0 | +0.7 | +0.3 | −2.0 | −5.0 | 8.0 |

The test in src/scenes/readme.tests follows these same steps.

## What's proved, and what's only tested
`stet prove` checks the proofs. `stet test --scripts` runs the tests, which also need Chromium and Python 3.

The proofs cover what the server saves and replies, and the arithmetic of rounding. They trust Stet's store and its sign-in, and say nothing of a call that panics. They take the entries as given, so a tree only counts as overlooked, corrected or retagged if its entry says so.

The four promises in SPEC.md are **proved**:
- **The old total plus the listed changes equals the new total exactly,** in every report and statement, and both totals are as published. “Rounding” can't hide figures that don't add up, and is at most 0.3 m³ on a chart or in a plot's row.
- **A corrected mistake never counts as growth.** A statement shows the same growth however wrong a figure was, as long as the very next survey gave the right one. That leaves out a tree that was wrongly struck off in the period, and a mistake that changes which of the period's entries are repeats. The mistaken survey's own report, and its row on the plot's page, keep the growth that was published.
- **No survey is published with a tagged tree unaccounted for.**
- **Owners see only published surveys of their own plots.** The eight queries that they can send today answer the same whether or not a survey is under way. How long those take isn't covered.

These are proved too:
- Each tree is counted once, and its five changes are as NOTES.md gives them. It's flagged as missing exactly when it stood last time and has no entry, and as shrinking exactly when it lowers growth. Retagging moves no figure, and an overlooked tree is never new.
- Only foresters work on a survey, and only a chief forester changes a plot, or publishes, discards or sends back a survey. One that's handed in is locked, and one that's published never changes.
- Nobody replaces an entry, or publishes a version of a survey, other than the one that their request names.
- A typed entry is saved as it was entered, except that its former tag is read as any tag is, and a blank species may be filled in. An accepted import replaces no entry, and leaves one for every tree that was read from its file.

Some rules are **checked on every save** instead:
- A published survey's date, tags and corrections fit the earlier ones, and it has no retagged tree twice. The proofs about periods and retagging rely on this, and each statement checks for such a tree again.
- A plot has one survey under way, a plot with surveys isn't removed, and only a chief forester sets someone else's name.

Everything else is **only tested**. That includes:
- Turning a form or a file into entries, that every line of a file is read, and whether a species is filled in and with what.
- That valid work is accepted, that typed and imported entries are both checked against the earlier surveys, and which refusal is given.
- The limits on dates and trees, and that handing in takes a complete survey.
- That a tree's history leaves out no survey, a survey's count of trees, and a report's pointer to a later correction.
- That fieldwork leaves no other trace, that an owner's own changes give nothing away, and that an owner can't tell when another's survey is published.
- Accounts and roles, races and crashes, and all that the page draws or sends, including that its requests name what the person saw.

## Limits
Some mistakes can't be put right, or not completely:
- The book can't know whether a mistake goes further back than the survey that was corrected. A figure that nobody corrected is taken as right.
- A published correction or date can't be changed. A tree that was published as new can't become overlooked, and a dead or harvested one can't be struck off.
- A plot's table doesn't mark a survey that was corrected later.
- Striking a tree off voids its earlier figures, right or wrong. So if it was wrongly struck off and is brought back, a period that includes the striking off shows its earlier growth as a correction.
- A tree that was wrongly entered as harvested, and later really was, looks just like a repeat. So does one that was wrongly dead and later died, or that's found standing after a repeat. Over a period that has both entries, some of its growth shows under Corrections or New trees. Any other tree that was wrongly dead or harvested keeps its growth.
- A published retagging can't be undone. If it joined the wrong trees, the crew strikes that tree off, and enters the real ones as overlooked, under unused tags.
- A new tree that's then made a retagging keeps the species that it was recorded with.

An import can misread a file:
- It reads the volume from the second column, in cubic meters, and the species from the third. It checks their headings, as NOTES.md describes, but can't check a column that has none. So with no heading row, a diameter or cubic feet in the second column is taken for cubic meters.
- It takes “Previous volume (m³)” as the volume, ignores “felled” in a later column, reads a quoted “1,200” as 1.2, and refuses numeric species codes. It only knows a row of totals by a few English words.
- After the third column, it only reads one that's headed “Former tag”, so it takes no corrections or notes. Its preview names the columns that it leaves out.

These may surprise you too:
- A typed volume is read in the browser's language, and refused if that makes it ambiguous. In German, 4,255 and 4.255 could each be thousands, so add a zero and type 4,2550. Two decimals, as in 4,25, need nothing more, and nor does an import.
- A report's credits follow a person's present name.
- Any chief forester can demote or disable another. A disabled one's invitations work until they're withdrawn.
- A report's download writes tag A-1 as 'A-1.

## The code
share/ has what the server and the page both know about trees. src/ is the server, src/proofs/ has the proofs about periods and retagging, and src/scenes/ has the tests that use the page. site/src/ is the page, with a file for each screen. Read AGENTS.md before you change any of it.

The page's tables, dialogs, menus, tabs, toasts, suggestions of species and tags, and file button are Stet's. Three parts were left:
- data_table's grid, since crews work on phones, and a correction needs its volume and its reason entered together.
- The upload queue, since an imported file is read in the page, to be checked before it's sent.
- The searchable select for a plot's owner, since the browser's own select serves an office's few dozen.

Stet has no part for charts, so the waterfall is drawn here.

## Putting it online
Stet's pages are experimental, and `stet doc KNOWN.pages` lists their known bugs.

For a hosting service, run `stet release --verify --target x86_64-linux-gnu` and then `stet deploy docker`, which adds a Dockerfile and out/backup. Ship everything in out/, and give it these settings. `stet doc DEPLOY BACKUPS` has the rest.
- HOST=0.0.0.0 serves other machines, and PORT is 8080 by default. HOSTS lists the names that people call it by, separated by commas, such as notes.example.com or a router's nas.lan or nas.fritz.box. The server refuses any other, apart from an address or a local name such as localhost.
- STET_BEHIND_PROXY=https says that a proxy in front of it handles TLS. With no proxy, as on a local network, set it to `none`. Passwords and cookies then travel unencrypted.
- DATA is the folder that it saves in, which has to be on a disk that lasts. After the first start, set DATA_THERE=1, so that it won't start empty if that disk is missing. Back it up with `out/backup --from FOLDER --to NEW_FOLDER`, and never with cp.
- ADMIN_EMAIL and ADMIN_PASSWORD add a chief forester. Use an address that's yours, since its mail can reset the password. If no chief forester can sign in, a new address adds another.
- SMTP is the mail relay's HOST:PORT, and SMTP_LOGIN is user:password@HOST if it needs a login. MAIL_FROM is the sender's address, and SITE_URL is where a mail's links lead.

The server won't start on an older release's data if a plot's surveys have a gap, are out of date order or have a tree missing or counted twice. It doesn't look again at data from a release that had this same check. A release from before retagging can't open data that has a former tag, so going back to one takes a backup.
