# Camel Library

A route planner for a library that carries books by camel to herding families in northern Kenya.

- **Contacts** enter where their own group expects to water, and see when the library will come.
- **Librarians** record the places and the walking days between them, and plan the stops. One chart draws the route across every group's stays, and a list ranks who would wait longest for books. When a group's plans change, the plan says which visits are lost and suggests a stop to add or move.
- **Admins** are librarians who also give out roles. Any admin can demote or disable another.

A contact is told only of stops at their own group's places, within a week of its dates. The app can't tell whether those dates are true, so a contact who enters false dates can find other stops, and from those guess where other groups will be.

NOTES.md has the rules.

## Starting it

    ADMIN_EMAIL=you@example.com ADMIN_PASSWORD=… stet run --watch

Open http://127.0.0.1:8081 and sign in. An empty library offers a sample season to try. Everyone else is invited from People, by a mailed link, which `stet run` prints. It needs Node 22.15 or later.

    stet test     # runs the tests, some of them in Chromium
    stet prove    # proves the claims
    stet accept   # records the saved types, after they change

## What's proved and what's tested

| Rule | Proved | Only tested |
|-|-|-|
| Stops allow for the walk | No mutation saves stops or walks that leave too few days for a chain of recorded walks. That leaves out a leg that ended before today, unless one of its stops is new | That the quickest chain is found, so that no possible stop is refused. Which day is today |
| A visit needs the same place and day | A group's visits are just the stops that have the place of one of its stays, and a day within it | The lengths of the waits, the ranking, and all that the page draws |
| Contacts change only their own group's movements | For every mutation. Only a librarian changes places, walks, groups, stops, or who speaks for a group | |
| Contacts see only their own group's movements | A pass to read them goes only to that group's contacts and to librarians, and the compiler checks that no query reads them without one | That no reply gives them away by other means |
| Contacts are told only of stops near their own stays | Each visit or near miss that's listed for a group is at the place of one of its stays, within a week of that stay | That none is left out, and that no reply gives away another stop |
| Librarians hear of each change | A contact's change always leaves a notice, which no contact can remove | What the notice says |
| A suggestion does no harm | It meets its group on a day after today. It moves no fixed stop, and every group that a moved stop met is still met, within three days of the old day | That a suggestion is found, that it's the best, that it's checked again when it's accepted, and that it's then what's saved |
| A suggestion says what it does to other groups | It lists just the groups whose visit it shifts, and its "Also meets" has just the other groups that gain a visit | The words and days that the page shows, and that a move is refused once it would shift a group that it didn't list |

Two more rules are checked on every change: a group is never at two places on one day, and a place that's in use isn't removed. The proofs take the store's and the sign-in library's word for what they do.

## The code

- share/ has the rules as plain functions, for both sides: atlas (walks), route, itinerary and visits. Start there.
- src/ is the server. state.stet has the saved data and its rules, access.stet says who may see what, and suggesting.stet searches for stops.
- site/ is the page, which starts in site/src/app.stet.

The page uses Stet's look, data_table, zoomable, dialog, menus, toasts, tooltips and relative_time. It leaves out sortable, since a stop's day sets its order, and combobox, since a phone's own list suits a few dozen places. The stops, stays, places and walks are short lists with a button or two, and not tables. The chart and the map are drawn by hand, as Stet has no part for them.

## Putting it online
Stet's pages are experimental, and `stet doc KNOWN.pages` lists their known bugs.

For a hosting service, run `stet release --verify --target x86_64-linux-gnu` and then `stet deploy docker`, which adds a Dockerfile and out/backup. Ship everything in out/, and give it these settings. `stet doc DEPLOY BACKUPS` has the rest.
- HOST=0.0.0.0 serves other machines, and PORT is 8080 by default. HOSTS lists the names that people call it by, separated by commas, such as notes.example.com or a router's nas.lan or nas.fritz.box. The server refuses any other, apart from an address or a local name such as localhost.
- STET_BEHIND_PROXY=https says that a proxy in front of it handles TLS. With no proxy, as on a local network, set it to `none`. Passwords and cookies then travel unencrypted.
- DATA is the folder that it saves in, which has to be on a disk that lasts. After the first start, set DATA_THERE=1, so that it won't start empty if that disk is missing. Back it up with `out/backup --from FOLDER --to NEW_FOLDER`, and never with cp.
- ADMIN_EMAIL and ADMIN_PASSWORD add an admin. Use an address that's yours, since its mail can reset the password. If no admin can sign in, a new address adds another.
- SMTP is the mail relay's HOST:PORT, and SMTP_LOGIN is user:password@HOST if it needs a login. MAIL_FROM is the sender's address, and SITE_URL is where a mail's links lead.
