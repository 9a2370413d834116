# Camel Library

A route planner for a library that carries books by camel to herding families in northern Kenya.

- **Contacts** enter where their own group expects to water, and see when the library will come. If a visit is called off, they read when it will be at that place instead.
- **Librarians** record the places and the walking days between them, and plan the stops. One chart draws the route across every group's stays, and a list ranks who would wait longest for books. When a group's plans change, the plan says which visits are lost and suggests a stop to add or move. When a stop runs late or a walk grows longer, a delay puts the route back in one go. It shows what would change first, and then tells the groups that it touches.
- **Admins** are librarians who also give out roles. Any admin can demote or disable another.

NOTES.md has the rules.

## Starting it

    ADMIN_EMAIL=you@example.com ADMIN_PASSWORD=… stet run --watch

Open http://127.0.0.1:8081 and sign in. An empty library offers a sample season to try. Everyone else is invited from People, by a mailed link, which `stet run` prints. It needs Node 22.15 or later.

    stet test     # runs the tests, some of them in Chromium
    stet prove    # proves the claims
    stet accept   # records the saved types, after they change

## What's proved and what's tested

The proofs cover what the server saves and what it replies. For every rule, what the page shows and sends back is only tested, and so are the words of a refusal.

| Rule | Proved | Only tested |
|-|-|-|
| Stops allow for the walk | No change is saved that leaves too few days for a leg, which is the journey from one stop to the next. A leg that ended before today isn't checked, unless one of its stops is new. Today is the day in Kenya | |
| A possible stop is accepted | The search for a way always ends, and finds the quickest chain of walks if there's any. A new stop is saved as entered, unless its date is out of range, its place is gone, its day is taken, or some leg would be too short for every chain of walks. So is a changed stop, once its form is taken to be up to date | Whether a form's fields are up to date. That a harmless removal or walk is accepted, and that a stop is only removed if it meets the groups that were shown |
| A dialog acts only on the stop that it was opened for | Each stop has an id. A change, a removal, a late stop's delay or a suggested move is only saved if the stop with the id that was sent is still on the day that was sent. A stop keeps its id when it's moved, and changing or removing it by hand leaves the others as they were | That each dialog sends its own stop's id, and that no two stops get the same one |
| A visit needs the same place and day | A group's visits are just the stops that have the place of one of its stays, and a day within it. Each stop on the plan meets just the groups that the saved stays put there | |
| The plan shows who would wait longest | Every group is listed once, with exactly the waits that the saved stays and stops give it, so none passes over a visit or counts one that isn't there. Nobody is listed below a group whose longest wait is shorter, where 24+ days is longer than 24 | |
| A wait begins in the last two years | "Waiting since" is never set to a day after today, or more than 730 days before it | That the days between are accepted, and that a group with an older day can still be renamed |
| A group's dates are kept as entered | A new stay that's accepted is saved with the place, dates and note that were entered. Removing one leaves the rest | That a changed stay gets what was typed. That a valid form is accepted, and an out-of-date one refused |
| Changing or removing a stay first names each visit that would go | | All of it, against what the server has afterwards, and that the warning fits on a phone |
| Contacts change only their own group's movements | No call lets a contact change another group's movements. Only a librarian changes places, walks, groups, stops, who speaks for a group, or someone else's name | Who may give out roles or change whose account, and that joining needs an invitation |
| Contacts learn nothing of another group | Only a group's contacts and the librarians can read its movements. When a contact opens their page, or adds, changes or removes a stay, no reply or refusal depends on anything that's hidden from them. That means other groups and their movements and delays, the notices, the walks, the notes on groups and stops, and the stops away from their own stays | The same for signing in, passwords and the refusals of librarians' calls, and for any call that isn't yet listed in src/privacy.stet. That a place's note isn't shown |
| Contacts are told of just the stops near their own stays | They're told of every visit since 90 days ago, in order, and of every other stop to come that's at the place of one of their stays and within a week of it. They're told of no other stop. Their wait runs from the same day as on the plan | The days between their visits, as shown |
| Librarians hear of each change | A contact's change always leaves a notice, which no contact can remove. The code that saves their change notes every coming visit that it loses, and keeps the earlier losses. The notice gives the day of each loss until it has passed or has another visit. It's listed while it has such a loss, or the group's stays differ from when it began. Clearing one notice leaves the others | The changes that a listed notice shows, the places of its lost stops, and that those aren't cleared unseen |
| Dates that are taken back leave a trace | If a day that's been entered since a group's notice began is taken away again, the notice names that place. A notice keeps its places, and the dates that it began with, until a librarian clears it or removes the group. The code that saves a change names no other place. A notice that names any is listed with all of them, and can't be cleared from a screen that's missing one | That notices go by themselves when they should |
| A suggestion does no harm | It meets its group on a free day after today, and allows for the walks to and from it, with none beginning before today. It moves no fixed stop, and every group that a moved stop met is still met, within three days of the old day. The search offers none within three days of the group's other visits | That camels who have already set out for a moved stop can get to its new place. That a suggestion is found, and that the first is the best, against a search of every place and day. That a group's page offers what its notice does |
| A suggestion says what it does to other groups | It lists just the groups whose visit it shifts, and its "Also meets" has just the other groups that gain a visit | |
| Accepting a suggestion saves just that | From either screen, it's only accepted if it still meets its group, allows for the walks, does no harm and lists each group that it shifts. Its stop is then saved, any that it moves is gone, and the rest of the plan is as it was | That one which still fits is accepted |
| A delay puts no stop off further than it has to | Given the stops and the walks, the new days keep the stops in order and leave time for every leg, apart from one that ended before today and is unchanged. The late stop is just as late as was said. No other moves unless it couldn't be reached a day sooner from the last stop that's kept, or it follows a dropped stop and goes to tomorrow. None goes earlier or over 180 days ahead. Any other fixed stop only moves if the librarian allows it | That it's given the right walks, and that it's refused only when it should be (against a plain model) |
| A delay drops no stop that it could have kept | Given the stops and the walks, a stop is only dropped if there's no day for it, from its own on and after today, that can be reached from the last kept stop and leaves time to reach the next fixed one. A fixed stop or the late one is never dropped | That it's given the right walks |
| A delay saves what was shown | Each move that's confirmed is saved with its place, note and whether it's fixed, along with any change to the walk, and every other stop and walk is as it was. What's previewed and what's confirmed both list every visit that their moves lose, gain or shift, by the saved stays | The preview's waits and the order of its groups, that an unchanged delay is accepted, and that only a librarian gets a preview |
| Nobody loses a visit to a delay untold | Each lost visit is saved in the group's notice, which keeps all that it had, and for the group's page. It stays in the notice until that's cleared or the group is removed. While it's saved, the librarians are told of it, and so is the group through the seventh day after, unless a stop meets the group on that day | That a librarian's later changes by hand don't take it off the group's page. The day in "Put off from", and when that mark goes |
| A called-off visit says when the library will be there | Any day that's given for a called-off visit is today or later, and the plan has a stop at that place on it. It's the first such day after the lost one, and there's none only if the plan has none. For a contact, only the stops within a week of their dates there count. Which visits are called off doesn't depend on there being a day | That the line fits on a phone |
| A suggestion leaves the day that a family was given | No suggestion that's offered or accepted moves a stop whose day is on a called-off line, as any group's contact would read it. No other stop is held back on that account | That it can still be moved by a delay |
| The lost days aren't free | No suggestion that's offered or accepted moves a stop that's saved as late or the one before it, or puts a stop between them | That a delay saves its late stop as late, and that only changing its day or place ends that |

Three more rules are checked on every change, and aren't proved: a group is never at two places on one day; stops, walks and stays name places that exist; and a place that's in use isn't removed.

The proofs say nothing of a call that panics, and take the store's and the sign-in library's word for what they do. Nothing checks what timing gives away. A contact's open page is sent nothing for a save that's hidden from it, but how quickly the server replies may show that it's busy.

## Known faults

1. The form for changing a late stop counts the days that were lost as "to spare", and doesn't say that the stop is late.
2. If a stay is removed and then entered again just as it was, its notice doesn't go by itself, and has to be cleared by hand.
3. On a phone, a long link in a stay's note makes the plan scroll sideways, and the long names of two places can overlap on a group's calendar.

## Limits

The app goes by the plan, and doesn't record where the camels are.
- A stop that's entered by hand is accepted even if they'd have had to set out already.
- After the stop that they're heading for is moved or removed, a suggestion may ask for a walk that they can't make.
- A delay may count on a walk that had to begin already, and so call off a visit to keep a fixed stop that can't be reached anyway.
- A flood that's entered once its leg should have ended offers no delay, so that stop still counts as made, and the longer walk may keep it from being corrected.
- A second delay uses up the days that the first one lost, which is too few if they had different causes.

A family hears of a change only from its own page, and that doesn't point out every one.
- Removing a stop by hand doesn't tell the family that its visit is called off.
- A suggestion can bring a visit forward, even to tomorrow, and the page just has the new day, with no mark.
- A suggestion can add a stop before the one that a called-off line gives, and the line then gives the earlier day.
- If a delay is undone by hand and the group then changes its dates to miss that stop, the visit reads as called off again, and its notice lists the loss twice.
- A group can seem to have a contact when nobody can read its page, since one who is disabled or only invited is listed too, and an invitation that has expired still reads "Invited".

A librarian isn't always shown the whole story.
- Moving a stop by hand can take a visit unseen, from a group that entered its dates just before the save arrived.
- A called-off line can give a librarian an earlier day than the contact reads, or one where the contact reads none, and the page doesn't say that they differ.
- A notice names only whoever changed it last.
- A walk's delay replaces a number that another librarian saved while the form was open, without the usual warning.
- "Remove the sample" also removes any real dates that were entered for the sample's groups.

The app can't tell whether a group's dates are true. A contact who enters false ones can find other stops, and from those guess where other groups will be, or can make their own wait look shorter. Dates that are taken back leave a notice that names the place, but false dates that are left standing may only get a notice that's folded away as "Less urgent".

## The code

- share/ has the rules as plain functions, for both sides: atlas (walks), route, itinerary, visits and delay. Start there.
- src/ is the server. state.stet has the saved data and its rules, access.stet says who may see what, and suggesting.stet searches for stops. privacy.stet and src/proofs/ have only proofs, and proofs/found/ is written by `stet prove`.
- site/ is the page, which starts in site/src/app.stet.

The page uses Stet's look, data_table, zoomable, dialog, menus, toasts, tooltips and relative_time. It leaves out sortable, since a stop's day sets its order, and combobox, since a phone's own list suits a few dozen places. The stops, stays, places and walks are short lists with a button or two, and a delay's preview is sentences, so none is a table. The chart and the map are drawn by hand, as Stet has no part for them.

## Putting it online
Stet's pages are experimental, and `stet doc KNOWN.pages` lists their known bugs.

For a hosting service, run `stet release --verify --target x86_64-linux-gnu` and then `stet deploy docker`, which adds a Dockerfile and out/backup. Ship everything in out/, and give it these settings. `stet doc DEPLOY BACKUPS` has the rest.
- HOST=0.0.0.0 serves other machines, and PORT is 8080 by default. HOSTS lists the names that people call it by, separated by commas, such as notes.example.com or a router's nas.lan or nas.fritz.box. The server refuses any other, apart from an address or a local name such as localhost.
- STET_BEHIND_PROXY=https says that a proxy in front of it handles TLS. With no proxy, as on a local network, set it to `none`. Passwords and cookies then travel unencrypted.
- DATA is the folder that it saves in, which has to be on a disk that lasts. After the first start, set DATA_THERE=1, so that it won't start empty if that disk is missing. Back it up with `out/backup --from FOLDER --to NEW_FOLDER`, and never with cp.
- ADMIN_EMAIL and ADMIN_PASSWORD add an admin. Use an address that's yours, since its mail can reset the password. If no admin can sign in, a new address adds another.
- SMTP is the mail relay's HOST:PORT, and SMTP_LOGIN is user:password@HOST if it needs a login. MAIL_FROM is the sender's address, and SITE_URL is where a mail's links lead.
