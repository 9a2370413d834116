# Notes

## Open questions about the spec
None.

## Rules that must always hold
Who may see and do what:
- A **visitor** sees only the sign-in form. Nobody joins without an invitation.
- A **contact** speaks for one group. They see and change only that group's movements, and learn nothing of any other group, not even its name. A contact who has no group sees no movements at all.
- A contact is told only of stops at their own group's places, within a week of its dates there, since a stop gives away that some group is likely to be there. Of a delay they're told only the days and places that their own group's visits had. The day on a called-off line is always that of a stop that they're told of anyway.
- A **librarian** sees every group, and may enter movements for one, as when its contact phones. Only a librarian changes the places, the walks, the groups, who speaks for each, and the stops. Only a librarian can preview or make a delay.
- An **admin** is a librarian who also gives out roles.
- A librarian changes only contacts' accounts, and an admin anyone's but their own. That includes which group they speak for.

The plan:
- A visit counts only when the library and the group are at the same place on the same day.
- A past stop counts unless a librarian removes it. Nobody has to confirm it, and it's a visit to each group whose saved dates put it there.
- Stops and walking days are whole days. After a stop on Monday, a two-day walk takes Tuesday and Wednesday, and the next stop can be on Thursday.
- The library is never at two places on one day, and nor is a group.
- Stops always leave enough days for the walk between them. A change to a stop or to a walk that would break this is refused.
- A dialog acts only on the stop that it was opened for.
- When a contact changes their group's plans, the librarian is told, and only a librarian can clear that notice.
- Nobody can enter new dates for a group and take them back without leaving a notice that names the place, and that only a librarian can clear.
- A suggested stop meets the group that it's for, and allows for the walks. Nothing changes until a librarian accepts it.
- No suggestion takes a visit from any group, or shifts one by more than three days, earlier or later. A move that has come to do so since it was shown is refused, and changes nothing.
- A suggestion that shifts a visit says so before it's accepted, naming each such group with the old day and the new. A move that has come to shift a visit that it didn't name is refused too, however small the shift.
- A delay saves exactly what was shown, or nothing. It leaves time for every walk, and moves no stop earlier, or further than needed.
- A delay drops no stop that it could have kept.
- No delay takes a visit from a group without telling both the librarians and that group's contacts.
- A visit that's called off is said to be, whether or not its line can give a day. Any day that it gives is today or later, and the plan has a stop at that place on it.
- No suggestion moves a stop whose day a called-off line is giving a family, even for that family. One that was shown earlier is refused, and changes nothing.
- No suggestion is offered or accepted that moves a late stop or the one before it, or puts a stop between them.
- "Waiting since" is never set to a day more than 730 days ago.
- A place isn't removed while a stop, a walk or a group's movements name it.

## Other rules that a user would notice
- Days begin and end by the clock in Kenya.
- A walk takes 1 to 30 days, and as long in either direction. Between two places the camels take the quickest chain of recorded walks, and if there is none, one stop can't follow the other.
- No two places have the same name, and nor do two groups.
- A group may have several contacts. Removing a group removes its movements, and leaves its contacts with no group.
- A stay includes its first and last days. Dates can be entered from 90 days ago to 180 days ahead.
- Before a changed stay is saved, its form warns of each visit that would go, and so does the question on removing one. A visit in the 90 days before today would be erased, and one from today on would be missed. Both can still be saved, since dates do need correcting. The warnings go by what the page has heard.
- A stop may be entered for a past day, to record one that was made, and has to allow for the walk too. Lengthening a walk isn't held up by legs that ended before today.
- Changing, delaying or removing a stop is refused once it's no longer on the day that was shown, even if one just like it has taken that day. So is a suggestion to move it. A stop that's removed and added again is another stop.
- Removing a stop is refused, and has to be asked for again, if the groups that it meets have changed since it was shown.
- A wait is the number of days from one visit to the next, and a visit today counts as made. A group's first wait runs from the day that the librarian gives as "Waiting since".
- "Waiting since" can be set to today or to one of the 730 days before it, and the refusal of an older day gives the earliest. A group whose saved day is older than that keeps it, and its name and note can still be changed.
- Wherever the first day of a wait is shown, to a librarian or a contact, it has its year if it's more than 180 days ago.
- After a group's last planned visit, its wait is counted to the plan's last stop, and is shown with a +. Groups are ranked by their longest wait, of the one that they're in and those to come. A wait of 24+ days ranks above one of 24, and other ties go by name.
- A suggestion adds a stop, or moves one that's next to it, from tomorrow on. It aims at the middle of the wait that lost a visit, or else of the longest, and is never offered within three days of another visit to that group. It doesn't move a fixed stop, and may move one that meets nobody by any number of days. Its walk begins no earlier than today, from the last stop that was made. If the camels have had to set out for a stop already, it's only moved to where they can also get from their place on the road, by turning back or going on.
- A group's page offers what its notice does, so it aims at a lost visit for as long as the notice lists it.
- A suggestion is still accepted if its group has since gained a visit within three days of it, since it takes nothing from anyone.
- The app goes by the plan, and doesn't record where the camels are. README.md gives the limits of that.
- A suggestion's "Also meets" names only the groups that gain a visit. Of two suggestions that cut a wait equally, the one whose stop meets more groups comes first, whether they gain a visit or have one shifted, and then a move before a new stop.
- A group has one notice, which gathers its changes until a librarian clears it or accepts a stop from it. One that costs no visit is folded away, unless the group has no visit planned. A visit that their new plans lose is listed until its day has passed or a stop meets the group on that day, even if its own stop is moved or removed. The notice goes by itself if the changes are undone, no lost visit is listed and it names no place as taken back.
- A notice names a place as taken back when a change takes away a day there that the group didn't have there when the notice began. It makes no difference whether the stay was removed, shortened or moved, or who did it. Each place is named once, in order of name, with no dates. Each one that has since been removed comes last, as "a removed place".
- Clearing a notice is refused if it has changed since it was shown, as by naming another place. More dates taken back at a place that it already names don't change it.
- On a narrow screen, such as a phone's, the chart opens at today.
- An admin can load a sample into an empty library, and remove it while it has no other places or groups.

Delays:
- A stop from seven days ago onward can be 1 to 30 days late. Lengthening or removing a walk offers a delay where it would leave too few days, and both are saved together. A walk's delay has no late stop, so a fixed stop at the end of that walk keeps its day, and no suggestion is held back.
- Stops keep their order, places and notes, and stay fixed if they were. Each later stop is put off only as far as its walk needs. A leg that ended before today is left alone unless one of its stops moves.
- A fixed stop keeps its day, unless it's the late one or the librarian chooses "Move fixed stops too". The stops before it are put off in turn, and any that then leaves too little time to reach it is in the way. If one of those is the late stop, is fixed, or would fall today or earlier, the delay is refused, naming the fixed stop. Otherwise the first of them is dropped.
- Once a stop is dropped, each later one before the fixed stop is judged in order. It's kept if it can be reached from the last kept stop, on its own day or later, after today, and still leave time to reach the fixed one. It gets the first such day. This goes for a walk's delay too.
- A delay is also refused if a stop that it keeps would be over 180 days ahead, if the late stop's new day is still too soon for the walk to it, or if no recorded walk leads to a stop. Such a stop isn't dropped.
- The preview has each moved stop's old and new day, and each dropped one. Going stop by stop, it names every group that loses a visit, gains one or has one shifted by any number of days, with its longest wait before and after. Those that lose come first, and then they go by name.
- Confirming is refused if those stops or visits have come to differ, or someone has changed the walk that the delay is for. A change to a name, a note or a wait doesn't stop it.
- Each visit that a delay loses goes in its group's notice, unfolded, as our delay, and the notice keeps all that it had. It's listed, even once its day has passed, until the notice is cleared, but not while a stop meets the group on that day. The suggestions aim at the earliest loss that no visit has followed yet.
- A group's page says that a lost visit is called off, through the seventh day after its day, but not while a stop meets them on that day, even one that the same delay moved there. Clearing the notice or changing their dates doesn't remove that.
- Each called-off line adds "The library will be there on", with the day of the first stop at that place that's after the lost day and not before today. It goes by the plan as it is now, whether or not that stop is the one that was put off, or meets the group. For a contact it passes over the stops that they aren't told of, which are those over a week from their dates there. So they may read a later day than a librarian does, or none, and the librarian's page doesn't say that the two differ. With no day, the line ends at "is called off."
- A called-off line holds its stop against suggestions by the day that a contact would read, whether or not the group has one. A librarian can still move that stop by hand or by a delay. A new stop can still be suggested before it, and the line then gives the earlier day.
- A group's page marks a visit "Put off from" the first day on which a delay found that stop meeting them, even if it missed them in between. Changing the stop's day or place, by hand or by a suggestion, removes the mark.
- A stop stays late, through further delays too, until its day or place is changed by hand. "The one before it" is whichever stop is before it now. If there's none, no stop is suggested before the late one. The plan doesn't show the lost days as spare, or as having room for a stop, though one can still be put there by hand.
