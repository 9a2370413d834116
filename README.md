# Camel Library

This is a route planner for a library that carries books by camel to herding families in northern Kenya. The families move with their herds, so a visit only happens when the library and a group are at the same watering place on the same day. The app checks the planned stops against where each group expects to be, and shows who would wait longest for books.

- **Contacts** enter where their own group expects to water, and see when the library will come. If a delay calls off a visit, they read when it will be at that place instead.
- **Librarians** record the places and the walking days between them, and plan the stops. When a group's plans change, a notice says which visits are lost and suggests a stop to add or move. When a stop runs late or a walk grows longer, a delay puts the route back in one go, after showing what would change.
- **Admins** are librarians who also give out roles. Any admin can demote or disable another.

NOTES.md has the rules.

## Trying it

You need Stet, and Node 22.15 or later. Start the app from this folder, and wait until it says "Open http://127.0.0.1:8081".

    ADMIN_EMAIL=you@example.com ADMIN_PASSWORD=camels-carry-books stet run --watch

1. Open that address, and sign in with the email address and the password above.
2. Press **Load a sample season**, which an empty library offers. The sample's dates count from today.
3. Look under **Who would wait longest**. Boru camp is first, with "48+ days". The + means that no planned stop ends its wait.
4. Find the notice "Boru camp has new plans", near the top. Its first suggestion moves the stop at Kargi, which no longer meets them, to Korr. Press **Move**.
5. The notice goes, and Boru camp's longest wait falls to 37 days.

**Remove the sample** empties the library again. You invite everyone else from People, by a mailed link, which `stet run` prints.

## What's proved and what's tested

The proofs cover what the server saves and what it replies. What the page shows and sends back is only tested, and so are the words of a refusal.

### Stops and walks
- It's proved that no change is saved that leaves too few days for the walk from one stop to the next, apart from a leg that ended before today and whose stops aren't new. The quickest chain of walks is always found.
- It's proved that a new stop is saved as entered, unless its date, its place, a day that's taken or a walk rules it out.
- It's proved that a stop is only changed, removed, called late or moved by a suggestion if the id that was sent is still on the day that was sent. It keeps that id when it's moved.
- It's only tested that no two stops get the same id, that an out-of-date form is refused, that a harmless removal or walk is accepted, and that a stop is only removed if it meets the groups that were shown.

### Visits and waits
- It's proved that a group's visits are just the stops that share a place and a day with one of its stays. The plan lists every group once, with exactly the waits that those visits give it, and nobody is listed below a group whose longest wait is shorter.
- It's proved that a new stay is saved as entered, that removing one leaves the rest, and that "Waiting since" is never set to a day after today or more than 730 days before it.
- It's only tested that ties go by name, that a changed stay gets what was typed, that valid dates are accepted, and that a change or a removal first names each visit that would go.

### Who sees and changes what
- It's proved that a contact can't change another group's movements, and that only a librarian changes places, walks, groups, stops, who speaks for a group, or someone else's name.
- It's proved that when a contact opens their page, or adds, changes or removes a stay, no reply or refusal depends on other groups, the notices, the walks, the notes on groups and stops, or the stops away from their own stays. They're told of just their visits since 90 days ago, and of the stops to come that are at the place of one of their stays and within a week of it.
- It's only tested that signing in, passwords and the refusals of librarians' calls give nothing away, and that a place's note isn't shown. The same goes for who may give out roles or change an account, and that joining needs an invitation.

### Notices
- It's proved that a contact's change always leaves a notice, which no contact can remove. It's listed while the group's stays differ from when it began, or while it has a lost visit or a place to name.
- It's proved that the code which saves a change records each coming visit that it misses, and that the notice gives that day until it has passed or has another visit.
- It's proved that a notice names each place where new dates were taken back, and can't be cleared from a screen that's missing one.
- It's only tested which changes a notice shows, which places it gives for missed visits, that neither is cleared unseen, and that a notice goes by itself.

### Suggestions
- It's proved that each one that's offered or accepted meets its group on a free day after today, and allows for the walks. Every group that a moved stop met is still met within three days of the old day, and is named.
- It's proved that none moves a fixed stop, a stop that's saved as late or the one before it, or a stop whose day is on a contact's called-off line. None puts a stop between a late one and the one before it.
- It's proved that an offer names just the groups that it shifts or that gain a visit, and that accepting it changes nothing else in the plan.
- It's only tested that a suggestion is found, that the first is the best, and that one which still fits is accepted. The same goes for whether camels who have set out can get there, and that a group's page offers what its notice does.

### Delays
- It's proved, given the stops and the walks, that the new days keep the stops in order and leave time for every leg that isn't past and unchanged. The late stop is just as late as was said, and none is dropped that could have been kept. No other moves further than its walk needs, or than tomorrow if it follows a dropped stop. Any other fixed stop only moves if the librarian allows it.
- It's proved that confirming saves just the moves and the walk that were shown, and that the preview lists every visit that they lose, gain or shift.
- It's proved that each lost visit is saved for the group's notice and for its page. While it's saved, the librarians are told of it, and so is the group through the seventh day after, unless a stop meets the group on that day.
- It's proved that a called-off line gives the first stop at that place, from today on and after the lost day, that its reader may be told of. It gives no day only if there's none.
- It's only tested that a delay is given the right walks, that it's refused only when it should be, and that its preview has the right waits and order and is only for librarians. The same goes for when a stop is marked as late or "Put off from", and that later changes by hand don't remove a called-off line.

Three more rules are checked on every change, and aren't proved: a group is never at two places on one day; stops, walks and stays name places that exist; and a place that's in use isn't removed.

The proofs say nothing of a call that panics, and take the store's and the sign-in library's word for what they do. Nothing checks what timing gives away, and how quickly the server replies may show a contact that it's busy.

## Known faults

1. The form for changing a late stop counts the days that were lost as "to spare", and doesn't say that the stop is late.
2. If a stay is removed and then entered again just as it was, its notice doesn't go by itself, and has to be cleared by hand.
3. On a phone, a long link in a stay's note makes the plan scroll sideways, and the long names of two places can overlap on a group's calendar.

## Limits

The app goes by the plan, and doesn't record where the camels are.
- A stop that's entered by hand is accepted even if they'd have had to set out already.
- After the stop that they're heading for is moved or removed, a suggestion may ask for a walk that they can't make.
- A delay may count on a walk that had to begin already, and so call off a visit to keep a fixed stop that can't be reached anyway.
- A flood that's entered after its leg should have ended offers no delay, so that stop still counts as made, and the longer walk may keep it from being corrected.
- A second delay uses up the days that the first one lost, which is too few if they had different causes.

A family hears of a change only from its own page, and that doesn't point out every one.
- Removing a stop by hand doesn't tell the family that its visit is called off.
- A suggestion can bring a visit forward, even to tomorrow, and the page just has the new day, with no mark.
- A suggestion can add a stop before the one that a called-off line gives, and the line then gives the earlier day.
- If a delay is undone by hand and the group then changes its dates to miss that stop, the visit reads as called off again, and its notice lists the loss twice.
- A group can seem to have a contact when nobody can read its page, since one who is disabled or only invited is listed too, and an invitation that has expired still reads "Invited".

A librarian isn't always shown the whole story.
- Moving a stop by hand can take a visit unseen, from a group that entered its dates just before the save arrived.
- A called-off line can give a librarian an earlier day than the contact reads, or one where the contact reads none, and the page doesn't say that they differ.
- A notice names only whoever changed it last.
- A walk's delay replaces a number that another librarian saved while the form was open, without the usual warning.
- "Remove the sample" also removes any real dates that were entered for the sample's groups.

The app can't tell whether a group's dates are true. A contact who enters false ones can find other stops, and from those guess where other groups will be, or can make their own wait look shorter. Dates that are taken back leave a notice that names the place, but false dates that are left standing may only get a notice that's folded away as "Less urgent".

## The code

- share/ has the rules as plain functions, for both sides: atlas (walks), route, itinerary, visits and delay. Start there.
- src/ is the server. state.stet has the saved data and its rules, and access.stet says who may see what.
  - telling.stet records a notice, news.stet works out what it says, and notices.stet lists and clears them.
  - suggesting.stet searches for stops, and suggestions.stet offers and accepts them.
  - delays.stet makes a delay, and called_off.stet has the lines that a group then reads.
- site/ is the page, which starts in site/src/app.stet.
- src/privacy.stet, src/proofs/ and share/proofs/ have only proofs, and `stet prove` writes proofs/found/.

`stet test` runs the tests, some of them in Chromium, and `stet prove` proves the claims. If you change a type that's saved, record that with `stet accept`.

The page uses Stet's look, data_table, zoomable, dialog, menus, toasts, tooltips and relative_time. It leaves out sortable, since a stop's day sets its order, and combobox, since a phone's own list suits a few dozen places. The stops, stays, places and walks are short lists with a button or two, and a delay's preview is sentences, so none is a table. The chart and the map are drawn by hand, as Stet has no part for them.

## Putting it online
Stet's pages are experimental, and `stet doc KNOWN.pages` lists their known bugs.

For a hosting service, run `stet release --verify --target x86_64-linux-gnu` and then `stet deploy docker`, which adds a Dockerfile and out/backup. Ship everything in out/, and give it these settings. `stet doc DEPLOY BACKUPS` has the rest.
- HOST=0.0.0.0 serves other machines, and PORT is 8080 by default. HOSTS lists the names that people call it by, separated by commas, such as notes.example.com or a router's nas.lan or nas.fritz.box. The server refuses any other, apart from an address or a local name such as localhost.
- STET_BEHIND_PROXY=https says that a proxy in front of it handles TLS. With no proxy, as on a local network, set it to `none`. Passwords and cookies then travel unencrypted.
- DATA is the folder that it saves in, which has to be on a disk that lasts. After the first start, set DATA_THERE=1, so that it won't start empty if that disk is missing. Back it up with `out/backup --from FOLDER --to NEW_FOLDER`, and never with cp.
- ADMIN_EMAIL and ADMIN_PASSWORD add an admin. Use an address that's yours, since its mail can reset the password. If no admin can sign in, a new address adds another.
- SMTP is the mail relay's HOST:PORT, and SMTP_LOGIN is user:password@HOST if it needs a login. MAIL_FROM is the sender's address, and SITE_URL is where a mail's links lead.
