# Notes

There are no open questions about the spec.

## Rules that must always hold
1. **No swap closes without me.** A swap closes only when every member has accepted that exact ring, and my yes to one ring never counts for another. While a ring is open, it never changes, and nor do its offers and fit notes, even by a remark.
2. **My part is promised once.** No part is in two closed swaps. When a ring closes, every ring that competed with it disappears.
3. **I'm never offered a guess.** A part is made for my engine, or one note says that it fits my engine. A fit is never inferred through another substitute, or read backward.
4. **I'm not offered what I've ruled out.** While my NOFIT stands, no open ring gives me that substitute.
5. **Nobody speaks for me.** Only I can post, edit, withdraw, accept or decline in my garage's name, or report on the part that I was promised. A report never adds, changes or removes another garage's post.
6. **An edit touches one post.** It never adds or removes a post, and never changes another post or a closed swap.
7. **My want comes back once.** One swap brings my want back at most once, however often I report.
8. **A slip in the list costs me nothing.** Starting the server never removes a post unless its garage was named in `--remove`.
9. **Only my token signs me in.** A connection acts only for the garage of its latest LOGIN, and never again for that garage once a later LOGIN is refused. No token under 16 bytes ever speaks for a garage.
10. **My engine is never read as a remark.** Only what I type after a colon is ever taken for a remark.
11. **I give one and I get one.** A ring has three or four different garages, so two are never offered one. Each gives one part that it has and receives one that it needs.
12. **What I was told stays true.** Whatever the server has confirmed or shown survives a power cut.
13. **We all see the same board.** A watcher who follows the news has exactly the board that the server has.

## Other rules
- One offer is one part. The server can't tell that two offers are the same piece of metal, so it only refuses a post that's identical, remark included, to one that the garage has on the board.
- A remark is trimmed, and each run of spaces or tabs in it becomes one space, before its bytes are counted.
- Posts, rings and swaps share one count, in which some numbers are skipped.
- Any garage's fit note counts for everyone, even the giver's. A swap uses up its offers and wants, but not its notes.
- If the note that a ring cites is withdrawn or edited, and a note for that fit is still up, the ring comes back with a new number and no acceptances.
- When there isn't room for every ring, new rings of three come before new rings of four. But a decline sends any further ring among just the same garages to the back of the line, even one with new names. An open ring is never pushed out.
- A garage may accept several rings that compete for its part. The first to close wins.
- Nothing expires, even if a garage never answers, and a closed swap is never undone.
- The 200 declines that are remembered for a garage don't include those that have lost an offer or a want, but do include those whose posts have other names for now. A ring whose decline is forgotten may come back, with a new number and no acceptances.
- A ring that's open at an upgrade keeps its yeses, even if the older server let the remark of its offer or note be edited. So rule 1 counts only the edits made since.
- When a garage is removed, the legs that it never reported on stay in the others' OWED.
- A garage may make 300 changes at once and then 5 a second, and an address may ask for 100 listings at once and then 5 a second. Past that, the reply is `ERR too_fast`.
- A connection is closed after a wrong token, a line over 1,024 bytes, or a line that's still unfinished after 5 minutes. One that hasn't signed in is also closed after a line that's no command, or after 5 silent minutes unless it's watching.
- When the server is full, a watcher who hasn't signed in may lose its place to a new client. Once it's three quarters full, an address that has 16 connections gets no more.
- `--remove` may be given more than once, and case doesn't count in its names. One that's empty or couldn't be a name stops the start with code 2.
