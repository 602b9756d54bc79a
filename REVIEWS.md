# Reviews

## 2027-01-08, of 8ea68c6 (after EDIT)
**No bug found.** I tried these on the built server:
- 40 random days of 260 steps, with edits, reports and kills, against a model written for this review. It checked that each ring was real, that no ring with room was missing, the yeses, OWED and a watcher's board.
- Odd names, remarks, numbers and lists of garages, the edges of a remark's and a line's length, and the five-minute limits in real time.
- A last yes racing an edit or a decline, followed by a kill.
- Data that was old, linked, cut short, corrupted, replaced while in use or opened by a second server, and `--remove`.
- 200 garages with 20,000 posts and 16,500 rings, and a run of 60,000 declines.

### For the owner to decide
I saw each of these. None breaks a written rule of SPEC.md, README.md or NOTES.md, but each could hurt a user. Worst first. "Ring 8" is the one in README.md's example.

1. **A yes outlives the remark that it was given to.** Ana's pump says `like new`, and Beto and Caro accept ring 8. She sends `EDIT 1 HAVE pump lada : cracked` and at once `ACCEPT 8`, and gets `OK closed 9`. The others have no time to decline, and MINE and OWED show neither remark afterward. It also closes if the fit note has been edited to say `does NOT fit`. The ticket asks that yeses stay. Should a new remark on an offer or a note clear the others' yeses?
2. **A decline hides rings that nobody declined.** Beto declines ring 8, as he doesn't want a substitute. Ana corrects her offer with `EDIT 1 HAVE pump moskvich`, which is just what he needs, and no ring opens. None opens even when all six posts are edited to other parts, and nobody is told why. Withdrawing one and posting it again opens the ring. Should new names make it a new ring? NOTES.md asks this too.
3. **New names cost a ring its number and its yeses,** though the ticket says that it keeps them. That's so even if the same parts change hands. After two yeses, Beto's `EDIT 4 NEED pump lada` ends ring 8, and opens ring 9 with none. It seems right to me, as SPEC.md wants a yes to "that exact ring". NOTES.md asks this too.
4. **One garage can hold up a very full floor, within its pace.** With 16,500 rings on one fit note, its garage sent 100 edits that changed the note's engine back and forth, one on each of 100 connections. Another garage's edit waited 35 s, where it usually takes 0.03 s. With the same edits on one connection, it waited 0.2 s. Should a garage have just one change under way at a time?
5. **A late part that doesn't fit can't be reported.** After `REPORT 9 missed`, `REPORT 9 misfit` gets `ERR reported`. The record goes on saying that it never came, and the garage has to post its own NOFIT.
6. **A journal that's cut short after a kill loses confirmed changes.** With data/state.1 cut in half, as by a bad copy, the server started without the last 29 confirmed edits. It logged only that 51 bytes were incomplete. After a clean stop, it refused the same cut with code 4. This is the store library's way, so stop the server before you copy its folder.

These gaps are already known to the owner, and are still there: `HAVE water pump` matches `NEED water pump` with no engine named, an offer that's sent again after its swap is a new part, and a garage that kept declining saw only 205 of its 225 possible rings in 290 declines.

## 2027-01-08, of df0d77d (the same code, where the review above didn't look)
**No bug found.** I tried these on the built server:
- Floors of 65, 129 and 200 garages with scattered posts. 750 boards from random days, and six after `--remove`, had each ring with room that a brute-force search found, and no false or declined one.
- Data written by the three earlier servers (before the colon, before reports and before EDIT), after a stop and after a kill. Each upgraded whole. Each older server refused the data with code 4 once it had an edit, and left it unharmed.
- 20 garages trading at once before 30 watchers, also cut off by SIGTERM, SIGINT and SIGHUP. No swap that was confirmed or shown was lost, and no part was swapped twice.
- A watcher typing a byte at a time among pushes, half-closed connections, and invisible or look-alike characters.
- Writes that fail at the last yes and at the start, by a limit on file size. Changes got `ERR later`, and worked again once it was lifted.
- A stranger's floods from up to 500 connections, on a board of 32,000 lines, which held an edit for about 0.2 s at most. Accented names and remarks made a change up to twice as slow.
- Filling the floor with the longest posts under `STET_MEMORY` of 32M, 64M and 128M, and starting a copy of it every 1,200 posts. All 60,000 fit in 128M.

### For the owner to decide
I saw each of these, and none is in the list above. Worst first. "Ring 8" and "swap 9" are those in README.md's example.

1. **A floor that outgrows its memory can't be shrunk by its garages.** With `STET_MEMORY=64M`, at 46,237 of the longest posts and 12,842 rings, every ACCEPT, DECLINE and WITHDRAW that I sent had its connection reset, with no reply. It stayed so after a restart. BOARD still worked, nothing was lost, the log named the cause, and a start with 128M cured it. I count it as a gap because it takes so large a floor on so little memory. Should README.md say how much memory the limits need?
2. **A "no" that comes too late reads as if the ring had gone.** Ana has accepted ring 8, and it closes while she's away. Her `DECLINE 8` and `WITHDRAW 1` get `ERR missing there's no such thing on the board`, just as a repeat of a decline that worked does. She may think that she's free and sell the pump, unless she looks at MINE or OWED. Should the reply name the swap, as a late ACCEPT's does?
3. **An edit can put a giver's note ahead of a warning.** Ana posts `FITS belt ford chevy` (1), and Dani `FITS pump lada moskvich : only after 1976, with an adapter` (2). Ana sends `EDIT 1 FITS pump lada moskvich : bolts straight on`. The new ring for her pump cites note 1, and nothing in Beto's MINE points to Dani's. NOTES.md says that the lowest number is cited. Should a note with new names count as new?
4. **A closed swap can cite a note that now says something else.** After swap 9, the note's garage sends `EDIT 7 FITS belt ford chevy`. OWED still says `pump lada for moskvich (have 1, need 4, fits 7)`, but note 7 is about a belt, and its `file the flange` can't be read anywhere, though Beto has yet to fit the pump. Should a swap keep its notes' words?
5. **Two parts that never came bring back one want.** Beto is promised a pump in swaps 9 and 17, with the same remark on both wants. `REPORT 9 missed` and `REPORT 17 missed` both get `OK need 18`, so he's asking for one pump where he needs two, and both leave OWED. The ticket on reports asks for this.
6. **A mistyped second LOGIN leaves the first garage signed in.** On Ana's connection, `LOGIN beto TOKEN` gets `ERR usage`. The next `ACCEPT 8` counts as Ana's yes, and gets `OK closed 9`, which doesn't name her. That matters on a shared computer. Should any refused LOGIN sign the connection out, as a wrong token does?
7. **Strangers who stop reading can use up a small server's memory, if rings are changing by the thousand.** With 128M and 6,500 rings on one note, its garage changed the note's engine back and forth, and a new watcher stalled before each round. In round 27, the edit's connection was reset with no reply. Small changes still worked, and it cleared in about a minute. With no stalled watchers, or with small edits, 80 rounds passed.
