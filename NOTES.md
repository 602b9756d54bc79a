# Notes

## Open questions about the spec
- What of a ring that was already open at the upgrade, if an older server let its offer's or note's remark be edited? Nothing saved says reliably which rings those are, and the ticket says "from now on". So for now such a ring keeps its yeses, and rule 15 counts only the edits made since the upgrade.

Those that the owner has settled are marked below.

## Rules that must always hold
1. **No swap closes without me.** A swap closes only when every member has accepted that exact ring. A ring never changes, and my yes to one never counts for another.
2. **My part is promised once.** No part is in two closed swaps. When a ring closes, every ring that competed with it disappears.
3. **I'm never offered a guess.** A part is made for my engine, or one note says that it fits my engine. A fit is never inferred through another substitute, or read backward.
4. **I give one and I get one.** A ring has three or four different garages, and each gives one part that it has and receives one that it needs.
5. **Nobody speaks for me.** Only I can post, edit, withdraw, accept or decline in my garage's name.
6. **What I was told stays true.** Whatever the server has confirmed or shown survives a power cut.
7. **We all see the same board.** A watcher who follows the news has exactly the board that the server has.
8. **My engine is never read as a remark.** Only what I type after a colon is ever taken for a remark.
9. **A slip in the list costs me nothing.** Starting the server never removes a post unless its garage was named in `--remove`.
10. **A short token is no token.** No token under 16 bytes ever speaks for a garage.
11. **I'm not offered what I've ruled out.** While my NOFIT stands, no open ring gives me that substitute.
12. **Nobody reports for me.** Only I can report on the part that I was promised, and my report never adds, changes or removes another garage's post.
13. **My want comes back once.** One swap brings my want back at most once, however often I report.
14. **An edit touches one post.** It never adds or removes a post, and never changes another post or a closed swap.
15. **I get what I said yes to.** No swap closes if one of its offers or fit notes has changed since its ring opened, even by a remark.
16. **My yes is never somebody else's.** After a refused LOGIN, that connection never again acts for the garage that was signed in.

## Other rules
Settled by the owner:
- Two garages are never offered a ring.
- One offer is one part. The server can't tell that two offers are the same piece of metal, so it only refuses a post that's identical to one that the garage has on the board.
- Posts are identical only if their remarks are too, also for a `misfit`'s NOFIT.
- Garages come from the list, and anyone may watch.
- Any garage's fit note counts for everyone, even the giver's. A later note doesn't undo a decline.
- A decline sends any further ring among just the same garages to the back of the line, even one with new names.
- Nothing expires, even if a garage never answers. A closed swap is never undone.
- After a second LOGIN, a connection acts only for the garage that was named last.
- Anyone has 5 minutes to finish a line that they've begun.
- A garage's newest 200 declines are remembered, not counting those that have lost an offer or a want. A ring whose decline is forgotten may come back, with a new number and no acceptances.

The rest:
- A garage may accept several rings that compete for its part. The first to close wins.
- When there isn't room for every ring, new rings of three come before new rings of four, unless a decline has sent them to the back of the line. An open ring is never pushed out.
- A new ring cites the oldest note for its substitute, going by number, however lately it was edited. If that's withdrawn or edited, and a note for that fit is still up, the ring comes back with a new number and no acceptances.
- A decline still counts toward those 200 while its posts have other names, since they may be changed back.
- A remark is trimmed, and each run of spaces or tabs in it becomes one space, before its bytes are counted.
- A swap uses up its offers and wants, but not its fit notes.
- A want comes back as it read when its swap closed. It has its remark if its ring closed after REPORT was added, even if the ring opened before.
- A report isn't a post. It stays when its garage is removed, and so do the legs that the garage never reported on, in the others' OWED.
- Posts, rings and swaps share one count, in which some numbers are skipped.
- A garage may make 300 changes at once and then 5 a second, and an address may ask for 100 listings at once and then 5 a second. Past that, the reply is `ERR too_fast`.
- A connection is closed after a wrong token or a line over 1,024 bytes. One that hasn't signed in is also closed after a line that's no command, or after 5 silent minutes unless it's watching.
- When the server is full, a watcher who hasn't signed in may lose its place to a new client. Once it's three quarters full, an address that has 16 connections gets no more.
- `--remove` may be given more than once, and case doesn't count in its names. One that's empty or couldn't be a name stops the start with code 2.
