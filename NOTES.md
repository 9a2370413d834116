# Notes

## Rules that must always hold
Who may see and do what:
- A **visitor** sees only the sign-in form. Nobody joins without an invitation.
- A **contact** speaks for one group. They see and change only that group's movements, and learn nothing of any other group, not even its name. A contact who has no group sees no movements at all.
- A contact is told only of stops at their own group's places, within a week of its dates there, since a stop gives away that some group is likely to be there. That goes for the day on a called-off line too. Of a delay they're told only the days and places that their own group's visits had.
- A **librarian** sees every group, and may enter movements for one, as when its contact phones. Only a librarian changes the places, the walks, the groups, who speaks for each, and the stops. Only a librarian can preview or make a delay.
- An **admin** is a librarian who also gives out roles. A librarian changes only contacts' accounts, and an admin anyone's but their own. That includes which group they speak for.

The plan:
- A visit counts only when the library and the group are at the same place on the same day. A past stop counts by the groups' saved dates, with nobody to confirm it, unless a librarian removes it.
- The library is never at two places on one day, and nor is a group.
- Stops always leave enough whole days for the walk between them. After a stop on Monday, a two-day walk takes Tuesday and Wednesday, and the next stop can be on Thursday. A change to a stop or to a walk that would break this is refused.
- A dialog acts only on the stop that it was opened for. So changing, delaying, removing or accepting a move of a stop is refused once it's no longer on the day that was shown, even if one just like it has taken that day. A stop that's removed and added again is another stop.
- "Waiting since" is never set to a day more than 730 days ago.
- A place isn't removed while a stop, a walk or a group's movements name it.

Notices:
- When a contact changes their group's plans, the librarians are told by a notice, which only a librarian can clear.
- Nobody can enter new dates for a group and take them back without leaving a notice that names the place.

Suggestions, each of which is judged when it's offered and again when it's accepted:
- Nothing changes until a librarian accepts one, or if it's refused.
- A suggested stop meets the group that it's for, and allows for the walks.
- No suggestion takes a visit from any group, or shifts one by more than three days, earlier or later. It names each group whose visit it shifts, with the old day and the new, and is refused if it has come to shift another, however little.
- No suggestion moves a fixed stop, a late stop or the one before it, or puts a stop between those two. Nor does one move a stop whose day is on a called-off line, even for that line's own group. That goes by the day that a contact would read, whether or not the group has one.

Delays:
- A delay saves exactly what was shown, or nothing. It leaves time for every walk, moves no stop earlier or further than needed, and drops no stop that it could have kept.
- No delay takes a visit from a group without telling both the librarians and that group's contacts.
- A visit that's called off is said to be, whether or not its line can give a day. Any day that it gives is today or later, and the plan has a stop at that place on it.

## Other rules that a user would notice
Places, groups and stays:
- Days begin and end by the clock in Kenya.
- A walk takes 1 to 30 days, and as long in either direction. Between two places the camels take the quickest chain of recorded walks, and if there is none, one stop can't follow the other.
- No two places have the same name, and nor do two groups.
- A group may have several contacts. Removing a group removes its movements, and leaves its contacts with no group.
- A stay includes its first and last days. Dates can be entered from 90 days ago to 180 days ahead.
- Before a changed stay is saved, its form warns of each visit that would go, and so does the question on removing one. A visit in the 90 days before today would be erased, and one from today on would be missed. The warnings go by what the page has heard, and don't stop the save, since dates do need correcting.
- The sample can only be removed while the library has no other places or groups.

Stops and waits:
- A stop may be entered for a past day, to record one that was made, and has to allow for the walk too. Lengthening a walk isn't held up by legs that ended before today.
- Removing a stop is refused, and has to be asked for again, if the groups that it meets have changed since it was shown.
- A wait is the number of days from one visit to the next, and a visit today counts as made. Wherever its first day is shown, that has its year if it's more than 180 days ago.
- A group's first wait runs from its "Waiting since", which can be set to today or to one of the 730 days before it. The refusal of an older day gives the earliest. A group keeps a saved day that has grown older than that, even when its name or note is changed.
- After a group's last planned visit, its wait is counted to the plan's last stop, and is shown with a +. Groups are ranked by their longest wait, of the one that they're in and those to come. A wait of 24+ days ranks above one of 24, and other ties go by name.
- On a narrow screen, such as a phone's, the chart opens at today.

Notices:
- A group has one notice, which gathers its changes until a librarian clears it or accepts a stop from it. One that costs no visit is folded away, unless the group has no visit planned.
- A notice lists a lost visit except while a stop meets the group on that day. One that their new plans missed is listed until its day has passed, even if its stop is moved or removed. One that a delay called off is added as our delay, to all that the notice had, and is listed even once its day has passed.
- A notice names a place as taken back when a change takes away a day there that the group didn't have there when the notice began. It makes no difference whether the stay was removed, shortened or moved, or who did it. Each place is named once, in order of name, with no dates. Each one that has since been removed comes last, as "a removed place".
- A notice goes by itself if the changes are undone, no lost visit is listed and it names no place as taken back. A stay that's removed and entered again breaks this rule (README.md, [Known faults](README.md#known-faults), 2).
- Clearing a notice is refused if it has changed since it was shown, as by naming another place. More dates taken back at a place that it already names don't change it.

Suggestions:
- A suggestion adds a stop, or moves one that's next to it, from tomorrow on. A stop that meets nobody may be moved by any number of days.
- A group's page and its notice offer the same. They aim at the middle of the wait that has the notice's first lost visit, passing over a called-off one that a visit has already followed, or else at the middle of the longest wait.
- None is offered within three days of another visit to its group. That isn't asked again when it's accepted, since it takes nothing from anyone.
- A suggestion's walk begins no earlier than today, from the last stop that was made. If the camels have had to set out for a stop already, it's only moved to where they can also get from their place on the road, by turning back or going on.
- "Also meets" names only the groups that gain a visit. Of two suggestions that cut a wait equally, the one whose stop meets more groups comes first, whether they gain a visit or have one shifted, and then a move before a new stop.

Delays:
- A stop from seven days ago onward can be 1 to 30 days late. Lengthening or removing a walk offers a delay where it would leave too few days, and both are saved together. A walk's delay has no late stop, so a fixed stop at the end of that walk keeps its day, and no suggestion is held back.
- Stops keep their order, places and notes, and stay fixed if they were. Each later stop is put off only as far as its walk needs. A leg that ended before today is left alone unless one of its stops moves.
- A fixed stop keeps its day, unless it's the late one or the librarian chooses "Move fixed stops too". The stops before it are put off in turn, and any that then leaves too little time to reach it is in the way. If one of those is the late stop, is fixed, or would fall today or earlier, the delay is refused, naming the fixed stop. Otherwise the first of them is dropped.
- Once a stop is dropped, each later one before the fixed stop is judged in order. It's kept if it can be reached from the last kept stop, on its own day or later, after today, and still leave time to reach the fixed one. It gets the first such day.
- A delay is also refused if a stop that it keeps would be over 180 days ahead, if the late stop's new day is still too soon for the walk to it, or if no recorded walk leads to a stop. Such a stop isn't dropped.
- The preview has each moved stop's old and new day, and each dropped one. Going stop by stop, it names every group that loses a visit, gains one or has one shifted by any number of days, with its longest wait before and after. Those that lose come first, and then they go by name.
- Confirming is refused if those stops or visits have come to differ, or someone has changed the walk that the delay is for. A change to a name, a note or a wait doesn't stop it.

After a delay:
- A group's page has a called-off line for each visit that a delay took, through the seventh day after its day, but not while a stop meets them on that day, even one that the same delay moved there. Clearing the notice or changing their dates doesn't remove it. The line adds "The library will be there on", with the day of the first stop at that place that's after the lost day and not before today, passing over any that its reader isn't told of. That goes by the plan as it is now, whether or not the stop is the one that was put off, or meets the group. With no day, the line ends at "is called off."
- A group's page marks a visit "Put off from" the first day on which a delay found that stop meeting them, even if it missed them in between. That mark, and a stop's being late, last through further delays, until its day or place is changed by hand or by a suggestion.
- The stop before a late one is whichever is before it now. If there's none, no stop is suggested before the late one.
- The plan doesn't show the days that a late stop lost as spare, or as having room for a stop, though one can be put there by hand. A late stop's own form breaks this rule (README.md, [Known faults](README.md#known-faults), 1).
