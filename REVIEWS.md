# Reviews

## 2027-01-08, of 8ea68c6 (after EDIT)
**No bug found.** I tried these on the built server:
- 40 random days of 260 steps, with edits, reports and kills, against a model written for this review. It checked that each ring was real, that no ring with room was missing, the yeses, OWED and a watcher's board.
- Odd names, remarks, numbers and lists of garages, the edges of a remark's and a line's length, and the five-minute limits in real time.
- A last yes racing an edit or a decline, followed by a kill.
- Data that was old, linked, cut short, corrupted, replaced while in use or opened by a second server, and `--remove`.
- 200 garages with 20,000 posts and 16,500 rings, and a run of 60,000 declines.

### For the owner to decide
I saw each of these. None breaks a written rule of SPEC.md, README.md or NOTES.md, but each could hurt a user. Worst first. "Ring 8" is the one in README.md's example.

1. **A yes outlives the remark that it was given to.** Ana's pump says `like new`, and Beto and Caro accept ring 8. She sends `EDIT 1 HAVE pump lada : cracked` and at once `ACCEPT 8`, and gets `OK closed 9`. The others have no time to decline, and MINE and OWED show neither remark afterward. It also closes if the fit note has been edited to say `does NOT fit`. The ticket asks that yeses stay. Should a new remark on an offer or a note clear the others' yeses?
2. **A decline hides rings that nobody declined.** Beto declines ring 8, as he doesn't want a substitute. Ana corrects her offer with `EDIT 1 HAVE pump moskvich`, which is just what he needs, and no ring opens. None opens even when all six posts are edited to other parts, and nobody is told why. Withdrawing one and posting it again opens the ring. Should new names make it a new ring? NOTES.md asks this too.
3. **New names cost a ring its number and its yeses,** though the ticket says that it keeps them. That's so even if the same parts change hands. After two yeses, Beto's `EDIT 4 NEED pump lada` ends ring 8, and opens ring 9 with none. It seems right to me, as SPEC.md wants a yes to "that exact ring". NOTES.md asks this too.
4. **One garage can hold up a very full floor, within its pace.** With 16,500 rings on one fit note, its garage sent 100 edits that changed the note's engine back and forth, one on each of 100 connections. Another garage's edit waited 35 s, where it usually takes 0.03 s. With the same edits on one connection, it waited 0.2 s. Should a garage have just one change under way at a time?
5. **A late part that doesn't fit can't be reported.** After `REPORT 9 missed`, `REPORT 9 misfit` gets `ERR reported`. The record goes on saying that it never came, and the garage has to post its own NOFIT.
6. **A journal that's cut short after a kill loses confirmed changes.** With data/state.1 cut in half, as by a bad copy, the server started without the last 29 confirmed edits. It logged only that 51 bytes were incomplete. After a clean stop, it refused the same cut with code 4. This is the store library's way, so stop the server before you copy its folder.

These gaps are already known to the owner, and are still there: `HAVE water pump` matches `NEED water pump` with no engine named, an offer that's sent again after its swap is a new part, and a garage that kept declining saw only 205 of its 225 possible rings in 290 declines.
