# Reviews

## 9 January 2027, at af26dcb

I read the code, and drove the page in scenes: delays that meet fixed stops, undoing a delay, two people acting while a dialog is open, late requests, a reload while typing, a page left open over midnight, odd names and years, invitations to taken addresses, and a contact who is moved or disabled. I looked at the plan at 1280 pixels and a delay at 360. On the built server I tried a stranger, a kill and restart, and 100 places, 200 groups and 4,000 stays. Nothing was lost, and the slowest call that I timed, for the notices, took 0.8 s. I didn't time the page at that size.

Unless it says otherwise, each case starts from `march_library`, on 1 March. Korr to Kargi is two days' walk, and Kargi to Maikona three. The stops in March are Korr on the 3rd, Kargi on the 6th, Maikona on the 12th and Kargi on the 17th. Dida is at Kargi on 1–7 and 15–25 March.

### Bugs

1. **A delay drops a stop that fits, and calls off its visit for nothing.**
   - Input: add a fixed stop at Korr on 20 March. Say that Kargi on the 6th is five days late, and confirm.
   - Right: Kargi moves to the 11th, Maikona is dropped, and Kargi on the 17th stays. With Maikona gone, the camels are at Kargi from the 11th, and the 18th and 19th are enough to reach Korr. NOTES.md drops stops "last first, and no more than needed". The order alone would give the program's answer, but this drop isn't needed, and README.md said that a stop is only dropped if it can't reach the fixed one.
   - Seen: both Maikona and Kargi on the 17th are dropped. Dida's contact reads "No visit is planned yet" and "The visit at Kargi on 17 Mar is called off." Adding that same stop by hand straight afterwards is accepted.
   - A walk's delay does it too. With the same fixed stop, make Kargi to Maikona six days, and the same two are dropped.

2. **An open "Change this stop" form saves onto a different stop after a delay.** It takes two librarians, and two stops at one place with the same note, or none.
   - Input: add a stop at Kargi on 7 March. Lea opens that one, and types 28 March. Another librarian makes Kargi on the 6th one day late, so the two stops become the 7th and the 8th. Lea saves.
   - Right: a refusal, since her stop has moved. She gets one if the stop that has taken its day is at another place.
   - Seen: her dialog doesn't change, and the save is accepted. It moves the late stop, which was Dida's visit "Put off from 6 Mar", to the 28th. The one that she opened stays on the 8th, after Dida has left. Dida's next visit becomes the 17th, and its notice blames the delay.

### For the owner to decide

I saw each of these. The notes allow them or say nothing, but they could hurt someone.

- **A suggestion can take away the day that a called-off line has just promised.** With Korr three days late, Dida reads "The library will be there on 9 Mar." A new group at Maikona on 10–12 March is then offered only "Move the 9 Mar stop at Kargi to Maikona", with no word of Dida. Accepting it turns Dida's line to 17 Mar. A family that stays on without changing its dates waits for nothing.
- **A delay that's undone comes back.** Make Kargi on the 6th two days late, and move it back by hand. If Dida then ends its stay on the 5th, it reads "The visit at Kargi on 6 Mar is called off. The library will be there on 17 Mar", though the foot of that page rightly has the library there on the 6th. The notice lists that loss twice, once as our delay.
- **Removing a stop by hand tells the family nothing.** Remove Kargi on the 6th, and Dida's page just says that the library comes on the 17th, with nothing called off.
- **Moving a stop by hand can take a visit unseen,** which removing one can't. A librarian moves Maikona to the 10th while it meets nobody. Galgallo enters Maikona for 12–14 March before that save arrives, and is shown the visit. The move is saved, and no notice lists a loss.
- **A librarian can read a day that the contact doesn't** (the open question in NOTES.md). With Kargi on the 6th 27 days late, they read 2 Apr on Dida's page, and may take it that the family knows.
- **The app doesn't know where the camels are** (named in README.md). In `small_library`, plan Korr on 24 February and Maikona on 2 March, with Galgallo at Korr on 2–3 March. Remove Maikona, and Korr is suggested for tomorrow, though the camels are four days from it.
- **False dates that are left standing draw little attention** (README.md names false dates). Galgallo's contact enters Kargi from 10 March to 27 August, and learns of both of Dida's stops. Or they enter Kargi on 27 February, and their wait so far drops from 9 days to 2. Either notice is folded away as "Less urgent".
- **A notice names only whoever changed it last.** If Dida's contact shortens a stay and a librarian then adds another, both read as "Entered by Admin".

## 9 January 2027, a second look, at 9474dd1

I looked where the first review hadn't. These all held:
- Data from the first release (e746869) opened on this one, with the same waits and notice, and its unused invitation still worked. A new ADMIN_EMAIL added an admin, and a contact's address didn't.
- Two admins demoted each other at once 150 times, and one was always left. A demoted librarian's open page lost the plan, and Back didn't return it.
- A delay on a full disk saved nothing, and was whole after a second try and a power cut. Forty invitations all arrived after a mail outage and a restart. A contact's page that was offline for three days said so, and then caught up.
- With 100 places, 200 groups and 4,000 stays, the plan opened in 1.4 s in Chromium, or 3.8 s at a quarter of its speed, and no other step that I timed took longer. A notice of 271 stays with full notes could be cleared.
- A double press on a suggestion, odd latitudes, dark mode, and 300 random steps.

I couldn't try out/backup, since this toolchain can't run `stet deploy docker`.

The cases start from `march_library`, as above, unless they say otherwise. Galgallo is at Korr on 1–9 March. Bugs 1 and 2 are still open, so the numbers go on from those.

### Bugs

All four are small, and none loses data.

3. **A group's own page doesn't suggest making up its lost visit.**
   - Input: add a stop at Korr on 29 April, and a stay for Dida at Maikona on 9–11 March, and clear the notice. Dida ends its first stay on the 5th, and so loses the 6th. A librarian follows the new notice's link to Dida's page.
   - Right: Maikona on the 9th or the 10th, which the notice offers. NOTES.md says that a suggestion "aims at the middle of the wait that lost a visit, or else of the longest".
   - Seen: the page offers only Kargi on 25 March, which is after Dida's next visit, and leaves the 25 days before that as they are.

4. **A late stop's form shows the lost days as spare.**
   - Input: make Korr three days late. Press "Change Korr, Sat 6 Mar", and type only a note.
   - Right: "2 days' walk, running late", as the list of stops has it before and after the save. NOTES.md says that the plan doesn't show the lost days as spare.
   - Seen: "From Kargi: 2 days' walk, 4 to spare." Three of those are the lost days, and the form doesn't say that the stop is late. A second librarian could take it that there's room to bring it forward.

5. **A notice doesn't go when a removal is undone.**
   - Input: Dida's contact removes Kargi, 1–7 March, and enters it again just as it was.
   - Right: no notice. NOTES.md says that it goes by itself if the changes are undone, no lost visit is listed and no place is named as taken back.
   - Seen: "Dida has new plans", with "No longer Kargi, 1 Mar – 7 Mar" and "New: Kargi, 1 Mar – 7 Mar". It's folded away, and has to be cleared by hand.

6. **Some text can't be read on a phone,** at 360 pixels.
   - Input: Dida's contact pastes a map link of about 110 characters into a stay's note, and ends their first stay on the 5th. They also enter North Horr Wells on 9 March, and Loiyangalani on 10–11 March.
   - Right: text that fits the screen, and doesn't overlap.
   - Seen: the librarian's plan scrolls sideways, and the warning runs off the screen at "no longer mee". On the contact's calendar the two places' names are printed over each other.

### For the owner to decide

I saw each of these. The notes allow them or say nothing.

- **A delay can call off a visit to keep a fixed stop that can't be reached anyway.** In `small_library`, plan Kargi on 27 February, Korr on 2 March and a fixed Maikona on the 8th, with Galgallo at Korr and Dida at Maikona. Make Kargi to Maikona eight days. The delay drops Korr, and Dida still reads that we come on the 8th. But that walk had to begin yesterday, when the plan had the camels leaving for Korr. Even from Kargi today, the first day would be the 9th. README.md gives this limit for stops entered by hand and for suggestions, and not for delays.
- **Changing a stay can erase a visit that was made, with no warning.** On 5 March, Galgallo moves on, and its contact changes the stay's place from Korr to Kargi in place of adding another. The visit on the 3rd is gone, and the wait so far goes from 2 days to 13. Making the stay's first day the 5th does the same. The form only warns of visits to come, and the notice is folded away.
- **Removing a stay doesn't warn that it costs a visit,** though shortening it does. Dida's contact is asked only "Remove Kargi, 1 Mar – 7 Mar?"
- **A flood that's entered a day late offers no delay.** On 7 March, make Korr to Kargi eight days. It's saved without a word, and Dida reads that it was visited on the 6th. If that stop wasn't made, removing it is refused, for the walk from Korr to Maikona. If it was made a day late, before the flood, that can't be recorded either, by a delay or by hand.
- **A suggestion can bring a visit forward to tomorrow, and the family's page doesn't say that it has changed.** In `small_library`, Galgallo is at Korr all month, and reads 5 March. Dida enters Korr for 1–2 March, and the first suggestion moves that stop to the 2nd. The librarian is told of the shift. Galgallo's page just has the new day, with no mark as after a delay.
- **A second delay uses up the first one's lost days.** Make Kargi on the 6th two days late, and then Korr two days late. Kargi stays on the 8th. That's right if both had one cause, and two days short if the walk to Kargi is slow too.
- **A group can seem to have a contact when nobody can read its page.** Disable Ann, and Galgallo still has "Contact: ann". The table of groups also lists someone who was only invited, and People shows an expired invitation as "Invited". That matters since the page is the only way that a family hears of a delay.
- **"Remove the sample" takes real dates too.** Rename a sample group and give it a contact, who enters a stay. The button stays on the admin's plan, and removes all of it. Its question speaks only of "changes that you've made".
- **A walk's delay skips the warning of another librarian's change.** Open Kargi to Maikona and type 6, while someone else saves 2. Save goes straight to the delay, and confirming replaces their number. Typing 4, which needs no delay, gets "This changed to “2” while you were editing".
