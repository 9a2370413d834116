# Reviews

## 9 January 2027, at af26dcb

I read the code, and drove the page in scenes: delays that meet fixed stops, undoing a delay, two people acting while a dialog is open, late requests, a reload while typing, a page left open over midnight, odd names and years, invitations to taken addresses, and a contact who is moved or disabled. I looked at the plan at 1280 pixels and a delay at 360. On the built server I tried a stranger, a kill and restart, and 100 places, 200 groups and 4,000 stays. Nothing was lost, and the slowest call that I timed, for the notices, took 0.8 s. I didn't time the page at that size.

Unless it says otherwise, each case starts from `march_library`, on 1 March. Korr to Kargi is two days' walk, and Kargi to Maikona three. The stops in March are Korr on the 3rd, Kargi on the 6th, Maikona on the 12th and Kargi on the 17th. Dida is at Kargi on 1–7 and 15–25 March.

### Bugs

1. **A delay drops a stop that fits, and calls off its visit for nothing.**
   - Input: add a fixed stop at Korr on 20 March. Say that Kargi on the 6th is five days late, and confirm.
   - Right: Kargi moves to the 11th, Maikona is dropped, and Kargi on the 17th stays. With Maikona gone, the camels are at Kargi from the 11th, and the 18th and 19th are enough to reach Korr. NOTES.md drops stops "last first, and no more than needed". The order alone would give the program's answer, but this drop isn't needed, and README.md said that a stop is only dropped if it can't reach the fixed one.
   - Seen: both Maikona and Kargi on the 17th are dropped. Dida's contact reads "No visit is planned yet" and "The visit at Kargi on 17 Mar is called off." Adding that same stop by hand straight afterwards is accepted.
   - A walk's delay does it too. With the same fixed stop, make Kargi to Maikona six days, and the same two are dropped.

2. **An open "Change this stop" form saves onto a different stop after a delay.** It takes two librarians, and two stops at one place with the same note, or none.
   - Input: add a stop at Kargi on 7 March. Lea opens that one, and types 28 March. Another librarian makes Kargi on the 6th one day late, so the two stops become the 7th and the 8th. Lea saves.
   - Right: a refusal, since her stop has moved. She gets one if the stop that has taken its day is at another place.
   - Seen: her dialog doesn't change, and the save is accepted. It moves the late stop, which was Dida's visit "Put off from 6 Mar", to the 28th. The one that she opened stays on the 8th, after Dida has left. Dida's next visit becomes the 17th, and its notice blames the delay.

### For the owner to decide

I saw each of these. The notes allow them or say nothing, but they could hurt someone.

- **A suggestion can take away the day that a called-off line has just promised.** With Korr three days late, Dida reads "The library will be there on 9 Mar." A new group at Maikona on 10–12 March is then offered only "Move the 9 Mar stop at Kargi to Maikona", with no word of Dida. Accepting it turns Dida's line to 17 Mar. A family that stays on without changing its dates waits for nothing.
- **A delay that's undone comes back.** Make Kargi on the 6th two days late, and move it back by hand. If Dida then ends its stay on the 5th, it reads "The visit at Kargi on 6 Mar is called off. The library will be there on 17 Mar", though the foot of that page rightly has the library there on the 6th. The notice lists that loss twice, once as our delay.
- **Removing a stop by hand tells the family nothing.** Remove Kargi on the 6th, and Dida's page just says that the library comes on the 17th, with nothing called off.
- **Moving a stop by hand can take a visit unseen,** which removing one can't. A librarian moves Maikona to the 10th while it meets nobody. Galgallo enters Maikona for 12–14 March before that save arrives, and is shown the visit. The move is saved, and no notice lists a loss.
- **A librarian can read a day that the contact doesn't** (the open question in NOTES.md). With Kargi on the 6th 27 days late, they read 2 Apr on Dida's page, and may take it that the family knows.
- **The app doesn't know where the camels are** (named in README.md). In `small_library`, plan Korr on 24 February and Maikona on 2 March, with Galgallo at Korr on 2–3 March. Remove Maikona, and Korr is suggested for tomorrow, though the camels are four days from it.
- **False dates that are left standing draw little attention** (README.md names false dates). Galgallo's contact enters Kargi from 10 March to 27 August, and learns of both of Dida's stops. Or they enter Kargi on 27 February, and their wait so far drops from 9 days to 2. Either notice is folded away as "Less urgent".
- **A notice names only whoever changed it last.** If Dida's contact shortens a stay and a librarian then adds another, both read as "Entered by Admin".
