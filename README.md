# Survey Book

A forest survey book that explains each change in an owner's timber volume as growth, death, harvest, new trees or corrected measurements.

- The **survey crew** records each tagged tree, one at a time or from a spreadsheet. Tags are matched with the previous survey, missing and shrinking trees are flagged, and old mistakes are corrected with a reason.
- A **chief forester** keeps the plots and the accounts, and publishes a survey or sends it back.
- An **owner** sees a chart from the old total to the new, for all of their plots or for one, and can follow it down to a single tree.

## Limits
- The book can't know whether a mistake goes further back than the survey that was corrected. A figure that nobody corrected is taken as right.
- An import reads each volume from the second column. If the file starts with a heading row, whose first heading is “Tag”, the second has to contain “vol”, in any case, or nothing is recorded. A file with no heading row can't be checked, so a diameter in its second column is taken for a volume.

## Starting it
    ADMIN_EMAIL=you@example.com ADMIN_PASSWORD=… stet run --watch

Open http://127.0.0.1:8081 and sign in as that first chief forester. Invite an owner and a crew under People, add a plot, and start its survey. Until mail is set up, each invitation is printed in the terminal. Any chief forester can demote or disable another.

`stet prove` checks the claims, and `stet test --scripts` runs the tests. They need Node 22.15 or later, Chromium and Python 3.

## What's proved
For every mutation, including any that's added later (src/state.stet):
- No survey is published unless it accounts for every tree that stood in the previous one.
- A published survey is never changed or removed.
- Only a chief forester publishes or changes a plot, and only foresters change a survey that's under way.

For the functions that work out the figures (share/lines.stet, src/matching.stet and src/statements.stet):
- The old total plus the five changes equals the new total exactly: for a tree, a survey, several plots together, and a run of surveys with no tree missing.
- The new total is the sum of the survey's standing trees. When no tree is missing, the old total is the previous survey's.
- A tree is only ever compared with the one that had its tag.
- If a standing tree's old volume is corrected, its growth is measured from the corrected one, and the whole difference is listed as a correction. However wrong a corrected figure was, it makes no difference to that tree's growth.
- Over any run of surveys, a plot shows the same growth however wrong a tree's published volume was, once the next survey has corrected it. That includes a tree that was wrongly entered as dead, harvested or struck off.

For the only two functions through which a query can look inside a survey (src/access.stet): an owner can open the published surveys of their own plots, and no others.

## What's checked or only tested
Each save is checked, though it isn't proved, for these: a plot has one survey under way, a plot with surveys isn't removed, and a published survey's date and corrections fit the earlier ones.

The rest is only tested. That includes that each query passes the right surveys to those functions, that each cause of a survey or a period is the sum of its trees', where a tree starts and ends in a period, that one which ends struck off adds no growth to it, which losses count as death and which as harvest, the flags, imports, who sees a plot's name, stale screens, races, crashes, and all that the page draws. That an owner can't tell when a survey is under way is tested by comparing their replies with one and without.

## The code
share/ has what the server and the page both know about trees. src/ is the server, and src/scenes/ has the tests that use the page. site/src/ is the page, with a file for each screen.

Its tables, dialogs, menus, tabs, toasts, species suggestions and file button are Stet's. Three parts were left:
- data_table's grid, since crews work on phones, and a correction needs its volume and its reason entered together.
- The upload queue, since an imported file is read in the page, to be checked before it's sent.
- The searchable select for a plot's owner, since the browser's own select serves an office's few dozen.

Stet has no part for charts, so the waterfall is drawn here.

## Putting it online
Stet's pages are experimental, and `stet doc KNOWN.pages` lists their known bugs.

For a hosting service, run `stet release --verify --target x86_64-linux-gnu` and then `stet deploy docker`, which adds a Dockerfile and out/backup. Ship everything in out/, and give it these settings. `stet doc DEPLOY BACKUPS` has the rest.
- HOST=0.0.0.0 serves other machines, and PORT is 8080 by default. HOSTS lists the names that people call it by, separated by commas, such as notes.example.com or a router's nas.lan or nas.fritz.box. The server refuses any other, apart from an address or a local name such as localhost.
- STET_BEHIND_PROXY=https says that a proxy in front of it handles TLS. With no proxy, as on a local network, set it to `none`. Passwords and cookies then travel unencrypted.
- DATA is the folder that it saves in, which has to be on a disk that lasts. After the first start, set DATA_THERE=1, so that it won't start empty if that disk is missing. Back it up with `out/backup --from FOLDER --to NEW_FOLDER`, and never with cp.
- ADMIN_EMAIL and ADMIN_PASSWORD add a chief forester. Use an address that's yours, since its mail can reset the password. If no chief forester can sign in, a new address adds another.
- SMTP is the mail relay's HOST:PORT, and SMTP_LOGIN is user:password@HOST if it needs a login. MAIL_FROM is the sender's address, and SITE_URL is where a mail's links lead.
