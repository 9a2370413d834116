# Notes

## Open questions about the spec
None.

## Rules that must always hold
Who may see and do what:
- A **visitor** sees only the sign-in form. Nobody joins without an invitation.
- A **contact** speaks for one group. They see and change only that group's movements, and learn nothing of any other group, not even its name. A contact who has no group sees no movements at all.
- A contact is told only of stops at their own group's places, within a week of its dates there, since a stop gives away that some group is likely to be there.
- A **librarian** sees every group, and may enter movements for one, as when its contact phones. Only a librarian changes the places, the walks, the groups, who speaks for each, and the stops.
- An **admin** is a librarian who also gives out roles.
- A librarian changes only contacts' accounts, and an admin anyone's but their own. That includes which group they speak for.

The plan:
- A visit counts only when the library and the group are at the same place on the same day.
- A past stop counts unless a librarian removes it. Nobody has to confirm it, and it's a visit to each group whose saved dates put it there.
- Stops and walking days are whole days. After a stop on Monday, a two-day walk takes Tuesday and Wednesday, and the next stop can be on Thursday.
- The library is never at two places on one day, and nor is a group.
- Stops always leave enough days for the walk between them. A change to a stop or to a walk that would break this is refused.
- When a contact changes their group's plans, the librarian is told, and only a librarian can clear that notice.
- Nobody can enter new dates for a group and take them back without leaving a notice that names the place, and that only a librarian can clear.
- A suggested stop meets the group that it's for, and allows for the walks. Nothing changes until a librarian accepts it.
- No suggestion takes a visit from any group, or shifts one by more than three days, earlier or later. A move that has come to do so since it was shown is refused, and changes nothing.
- A suggestion that shifts a visit says so before it's accepted, naming each such group with the old day and the new. A move that has come to shift a visit that it didn't name is refused too, however small the shift.
- "Waiting since" is never set to a day more than 730 days ago.
- A place isn't removed while a stop, a walk or a group's movements name it.

## Other rules that a user would notice
- Days begin and end by the clock in Kenya.
- A walk takes 1 to 30 days, and as long in either direction. Between two places the camels take the quickest chain of recorded walks, and if there is none, one stop can't follow the other.
- No two places have the same name, and nor do two groups.
- A group may have several contacts. Removing a group removes its movements, and leaves its contacts with no group.
- A stay includes its first and last days. Dates can be entered from 90 days ago to 180 days ahead.
- A stop may be entered for a past day, to record one that was made, and has to allow for the walk too. Lengthening a walk isn't held up by legs that ended before today.
- Removing a stop is refused, and has to be asked for again, if the groups that it meets have changed since it was shown.
- A wait is the number of days from one visit to the next, and a visit today counts as made. A group's first wait runs from the day that the librarian gives as "Waiting since".
- "Waiting since" can be set to today or to one of the 730 days before it, and the refusal of an older day gives the earliest. A group whose saved day is older than that keeps it, and its name and note can still be changed.
- Wherever the first day of a wait is shown, to a librarian or a contact, it has its year if it's more than 180 days ago.
- After a group's last planned visit, its wait is counted to the plan's last stop, and is shown with a +. Groups are ranked by their longest wait, of the one that they're in and those to come. A wait of 24+ days ranks above one of 24, and other ties go by name.
- A suggestion adds a stop, or moves one that's next to it, from tomorrow on. It aims at the middle of the wait that lost a visit, or else of the longest, and is never offered within three days of another visit to that group. It doesn't move a fixed stop, and may move one that meets nobody by any number of days. Its walk begins no earlier than today, from the last stop that was made. If the camels have had to set out for a stop already, it's only moved to where they can also get from their place on the road, by turning back or going on.
- A suggestion is still accepted if its group has since gained a visit within three days of it, since it takes nothing from anyone.
- The app goes by the plan, and doesn't record where the camels are. README.md gives the limits of that.
- A suggestion's "Also meets" names only the groups that gain a visit. Of two suggestions that cut a wait equally, the one whose stop meets more groups comes first, whether they gain a visit or have one shifted, and then a move before a new stop.
- A group has one notice, which gathers its changes until a librarian clears it or accepts a stop from it. One that costs no visit is folded away, unless the group has no visit planned. A lost visit is listed until its day has passed or a stop meets the group on that day, even if its own stop is moved or removed. The notice goes by itself if the changes are undone, no lost visit is listed and it names no place as taken back.
- A notice names a place as taken back when a change takes away a day there that the group didn't have there when the notice began. It makes no difference whether the stay was removed, shortened or moved, or who did it. Each place is named once, in order of name, with no dates. Each one that has since been removed comes last, as "a removed place".
- Clearing a notice is refused if it has changed since it was shown, as by naming another place. More dates taken back at a place that it already names don't change it.
- An admin can load a sample into an empty library, and remove it while it has no other places or groups.
