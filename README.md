# Spare Parts Swap Floor
A TCP server where mechanics call out the parts that they have and need. It finds rings of three or four garages in which each gives one part and gets one, and shows them on a board that anyone can watch. A ring closes into a swap when all its members accept it, and the rings that competed with it disappear. Each member then reports whether its part came and fits.

## Running it
Build it with `stet build`. List the garages, each with a secret token to hand to its mechanic, and start it:

```sh
for name in ana beto caro; do echo "$name 0 $(openssl rand -hex 16)"; done > garages.txt
tmp/main --listen 0.0.0.0:7000 --garages garages.txt
```

The floor is saved in `data`, or the folder given by `--data`. Data from before there were reports or edits still opens. Copy the folder before you upgrade if you may want to go back, since an older server may refuse what this one saves. Older servers kept a ring open when its offer or fit note got a new remark, and such a ring keeps its yeses through the upgrade, so ask the garages to reread the rings that they've accepted.

**A token needs at least 16 bytes.** A shorter one gets `ERR bad_token`, just as a wrong one does, even if it's listed. The server still starts, and warns of it unless it's listed by its `sha256:` hash, which hides its length. Tokens travel unencrypted, so keep the server on a network that you trust.

To change the list, edit it and restart. If a garage has posts and isn't listed, the server names it and exits with code 2, and the floor is unchanged. Correct the list, or if the garage has really left, add `--remove NAME[,NAME…]`. **That removes its posts for good,** with the rings that rely on them. Its closed swaps and its reports stay.

The start is also refused, with nothing removed, if `--remove` leaves out an unlisted garage that has posts, or names one that's still listed. It may name an unlisted one with no posts, so the same command works again after a power cut.

## A swap
Connect with any program that sends lines, such as `nc` or `telnet`. Here three mechanics each have a connection, and Ana watches on hers:

```
ana>  LOGIN (her token)
      OK ana
ana>  HAVE pump lada
      OK 1
ana>  NEED valve chevy
      OK 2
beto> LOGIN (his token)
      OK beto
beto> HAVE piston volga
      OK 3
beto> NEED pump moskvich
      OK 4
caro> LOGIN (her token)
      OK caro
caro> HAVE valve chevy
      OK 5
caro> NEED piston volga
      OK 6
caro> FITS pump lada moskvich : file the flange
      OK 7
beto> ACCEPT 8
      OK open
ana>  WATCH
      OK watching
      * BOARD
      * HAVE 1 ana pump lada
      …
      * FITS 7 caro pump lada moskvich : file the flange
      * RING 8 ana gives beto pump lada for moskvich (have 1, need 4, fits 7); beto gives caro piston volga (have 3, need 6); caro gives ana valve chevy (have 5, need 2)
      * ACCEPTED 8 beto
      * LIVE
caro> ACCEPT 8
      OK open
ana>  ACCEPT 8
      * ACCEPTED 8 caro
      OK closed 9
      * ACCEPTED 8 ana
      * SWAP 9 ring 8 ana gives beto pump lada for moskvich (have 1, need 4, fits 7); …
      * GONE 8 swapped 9
      * GONE 1 swapped 9
      …
```

## The protocol
A request is one line of UTF-8. Its reply ends with a line that begins `OK`, or `ERR` and a one-word reason. `BYE` means that the server is closing the connection.

| Request | Does | Reply |
|-|-|-|
| `BOARD` | Lists every post and open ring | `HAVE`, `NEED`, `FITS`, `NOFIT`, `RING` and `ACCEPTED` lines, then `OK` |
| `WATCH` | Pushes the board, and then each change | `OK watching` |
| `SWAPS [BEFORE]` | Lists the latest 50 swaps, or the 50 before that number | `SWAP` lines, each followed by its `REPORT` lines, then `OK` |
| `HELP`, `QUIT` | List the commands, and close the connection | `#` lines, then `OK`; `BYE` |
| `LOGIN TOKEN` | Signs in, which the rest need | `OK GARAGE` |
| `HAVE PART ENGINE [: REMARK]` | Offers one part, made for that engine | `OK NUMBER` |
| `NEED PART ENGINE [: REMARK]` | Asks for one part, for that engine | `OK NUMBER` |
| `FITS PART FROM TO [: REMARK]` | Records that the part made for FROM also fits TO | `OK NUMBER` |
| `NOFIT PART FROM TO [: REMARK]` | Says never to offer you the part made for FROM as a substitute for TO | `OK NUMBER` |
| `EDIT POST LINE` | Corrects your post. LINE is the post as you'd now type it | `OK`. See [Correcting a post](#correcting-a-post) |
| `WITHDRAW POST` | Takes back your post, and ends the rings that rely on it | `OK` |
| `MINE` | Lists your posts, your rings and your latest 50 swaps | The same lines, then `OK` |
| `ACCEPT RING` | Says yes, and is safe to repeat | `OK open`, or `OK closed SWAP` |
| `DECLINE RING` | Ends an open ring, even after your yes | `OK` |
| `OWED [BEFORE]` | Lists the legs that you give or receive and that have no report, from the latest 50 swaps that have one, or the 50 before that number | `OWED SWAP LEG` lines, newest swap first, then `OK` |
| `REPORT SWAP OUTCOME [: REMARK]` | Says what became of the part that you were promised | See [After a swap](#after-a-swap) |

**Once you've signed in, a refused LOGIN closes the connection,** whatever its error, and nothing sent after it is carried out. That goes for any line whose first word is LOGIN. **Other typos, such as `LOGN` or `LOGIN:`, leave you signed in,** so at a shared computer, wait for `OK` and your garage's name before you go on.

**Once a swap has closed, it's too late to back out.** A DECLINE of a ring that became a swap you're in gets `ERR swapped SWAP`, and so does a WITHDRAW or an EDIT of your own offer or want that a swap used up. Anything else that's off the board gets `ERR missing`, including a rival ring that the swap ended.

**A part or an engine is one word, and a remark follows a colon,** as in `HAVE water-pump lada : call at 8:30`. The first colon starts the remark, with or without spaces around it, and a colon with nothing after it means no remark. Before it come exactly two names, or three for FITS and NOFIT. Fewer get `ERR usage`, and more get `ERR extra_words`. BOARD, MINE and WATCH write ` : ` before a remark.

`HAVE water pump`, with no engine, can't be told from a good line. It offers a `water` for the engine `pump`, and would match `NEED water pump`. A saved post keeps the part and engine that it was first read as, so if the board shows one like `water pump : lada`, correct it with EDIT.

**Your NOFIT outranks every fit note,** even your own or a later one. It covers only what you receive, and only that part in that direction. It ends the open rings that would give you that substitute, whoever has accepted. That isn't a decline, so once no NOFIT bars a ring, it can form again, with a new number and no acceptances.

Pushed lines begin with `* `, and never come in the middle of a reply. `* BOARD` means to start from an empty board, and is sent again to a watcher who falls too far behind. `* LIVE` ends that copy. `* EDITED` is followed by a post's new line, which replaces the one with that number. `* GONE NUMBER` removes a post or a ring, and gives the cause: `withdrawn POST`, `declined GARAGE`, `swapped SWAP`, `nofit POST` or `edited POST`.

**Limits.** There can be 200 garages, each with 50 offers, 50 wants, 100 fit notes and 100 NOFITs. A name is up to 48 bytes of letters, digits and `-_./`, in which case doesn't count and accents do. A remark is up to 200 bytes, not counting the colon that starts it. An offer or a want is in at most 5 open rings at once, and others take their turn as those go. Only a garage's newest 200 declines are remembered, so a ring that waits behind more than 200 others may never be shown.

## Correcting a post
`EDIT 4 NEED pump moskvich : red taxi` replaces the names and the remark of post 4, so a LINE with no remark removes the remark. The post keeps its number, and it works even when your quota is full. Rings that the correction makes possible open as usual.

**A declined ring stays declined while it has the same names.** It's the same ring if it sends the same offers to the same wants, by number, and each of those has the names that it had then. So new names make a new ring. A new remark, a changed fit note or NOFIT, or names that are changed and changed back undo no decline.

**Any change to an offer or a fit note ends the open rings that rely on it,** even one to its remark, since their yeses were given to what it said before. So do new names on a want. A ring that's still possible forms again, with a new number and no acceptances. A NOFIT with new names ends the rings that it now bars. A new remark on a want or a NOFIT keeps every ring and yes.

LINE is a HAVE, NEED, FITS or NOFIT, which is read and refused as a new post is, and anything else gets `ERR usage`. Then, in this order, a number that's no post on the board gets `ERR swapped` or `ERR missing`, another garage's post `ERR not_yours`, a LINE of another kind than the post `ERR wrong_kind`, and one identical to another of your posts `ERR duplicate`.

Watchers get `* EDITED` before whatever the edit causes. An edit that leaves the post as it was gets `OK`, and pushes nothing.

## After a swap
| OUTCOME | Means | Does | Reply |
|-|-|-|-|
| `got` | It came and fits | Nothing more | `OK` |
| `missed` | It never came | Posts your want again | `OK need NUMBER` |
| `misfit` | It doesn't fit | The same. For a substitute, it then posts your NOFIT, with the report's remark | `OK need NUMBER`, or `OK need NUMBER nofit NUMBER` |

The want has a new number, and the part, engine and remark that it had when the swap closed. It has no remark if the swap closed before there were reports. If you already have an identical want or NOFIT, remark included, that one is named instead. If a new one would pass its quota, you get `ERR quota`, and nothing is recorded or posted. The swap stays closed, and its offer never comes back.

Repeating your current outcome gives its first reply and changes nothing. Any other gets `ERR reported`, except that `got` or `misfit` may replace `missed`, remark and all. A late `got` touches no post, so withdraw the want if you no longer need it. A late `misfit` posts or names your NOFIT as a first one does, but never posts a want. Its reply has the number that `missed` gave, even if that want has gone.

A number that's no swap gets `ERR missing`, and a swap that you aren't in gets `ERR not_yours`.

A report is written `REPORT SWAP GARAGE OUTCOME`, with ` : ` before any remark. It's in SWAPS and MINE but not on BOARD, and watchers get it before whatever it causes.

## How sure it is
### Proved
These hold for every command that gets past sign-in and the rate limit, in any order. A command that the floor refuses changes nothing.

**Rings and swaps**
- A swap closes only if each member has accepted that very ring. Its legs, which say who gives which part to whom, never change.
- While a ring is open, its offers and fit notes stay just as they are, remarks included. A want's remark can still change.
- No offer or want is in two swaps, and no open ring has one that's been swapped. This goes by the post's number, so a part that's posted twice counts as two. A swap is never changed or removed.
- Each leg of an open ring has an offer from its giver and a want from its receiver, for the same part. Their engines are the same, or one note on the board leads straight from one to the other.
- While your NOFIT stands, no open ring gives you that substitute.
- Any member can accept or decline an open ring, and nobody else can. Nobody can say yes for you. A decline takes the ring off the board.
- A yes is added to the earlier ones, and the last closes the ring into the swap that's named in the reply. That uses up its offers and wants, and no other post. The swap keeps the wants' remarks.
- A yes to a ring that's no longer open is refused, unless the ring became a swap that you're in. Then the reply can only name that swap.
- If you decline a ring that became your swap, or withdraw or edit a post of yours that a swap used up, you never get `ERR missing`. `ERR swapped` only ever names such a swap.
- An open ring stays just as it is, with its yeses, unless a member accepts or declines it, one of its posts goes or gets new names, one of its offers or fit notes gets a new remark, or a NOFIT bars it.

**Posts**
- Nobody else can post in your name or alter your post. Their command removes it only by closing a swap that uses it.
- A well-formed post is refused only if it's a duplicate or over the quota. Otherwise it's stored as you gave it, under the new number in the reply.
- You can withdraw any post of your own, and no other.
- An edit is accepted just when the post is on the board, is yours, stays the same kind, and wouldn't become a duplicate. It's stored as you gave it, under the same number. If it changes nothing, or just the remark of a want or a NOFIT, every open ring keeps its number and its yeses.
- Posting, editing or withdrawing touches no other post, and no swap.

**Reports**
- Only you can report on the part that you were promised. Your report changes no swap, no earlier post and no other report, and no other command changes a report.
- Your first report on a swap is recorded with the want and the NOFIT that its outcome calls for, and posts nothing else. A first `got` is never refused, and the others only if your quota of wants or of NOFITs is full.
- A later report never posts a want, so your want comes back at most once.
- A `misfit` that replaces `missed` keeps the want's number, is recorded with the NOFIT that it calls for, and posts nothing else. It's refused only if your quota of NOFITs is full.
- Any other later report posts nothing. It's accepted just when it repeats the outcome, which leaves the report as it was, or replaces `missed` with `got`.

**Lines and signing in**
- A post, an edit or a report is read only if it has just the right number of words before its first colon. Its remark is the words after that colon, so with no colon there's no remark.
- A line changes the floor only by the one command that it was read as.
- A command runs only for a garage whose token was accepted on that connection. That's the one in the latest LOGIN that was accepted. No token under 16 bytes is accepted.
- Once a garage has signed in, no line is carried out after a LOGIN that's refused. Telling that a line's first word is LOGIN is only tested.

**Starting up**
- A start clears out only the garages that were read from `--remove`. It removes all their posts, fit notes and NOFITs included, and nobody else's. Swaps, reports and the rings that didn't rely on those posts stay as they were.
- The clearing out is refused, and changes nothing, just when a garage has a post and is neither listed nor in `--remove`.

### Where the proofs stop
- **What you type and see.** The proofs are about a command once it's been read, and about the floor as it's stored. That `ACCEPT 8` is read as a yes to ring 8, that your token names your garage, and that the board shows what's stored are only tested.
- **Finding rings.** The search isn't proved. Each ring that it proposes is checked against the posts and the NOFITs as it's opened, and the proofs carry on from there.
- **Saving.** They take the store library's word for its tables and for saving them, and a valid command can still be refused if it can't be saved. They follow a floor that began empty, and don't check the data that's read at startup.
- **Panics.** They say nothing of a command that panics, which isn't saved.

### Checked or tested
**Checked as it runs:** a ring has three or four different garages in a circle. The store also checks each change against the rules in src/state.stet, and refuses one that breaks them.

**Only tested:**
- that the search finds every ring that has room, in the order that NOTES.md gives, also after a garage is removed; that it cites the oldest note; and that a declined ring stays away while its decline is remembered and its names are the same, and hides no other ring
- the rest of which reason a refused command gets, and what an edit pushes to watchers
- that a report names an identical post in place of a new one, just when it gets `ERR quota`, and the words of its reply; what OWED lists; and that older data opens
- reading the list of garages and the names in `--remove`, refusing to remove a garage that's still listed, the exit code and message of a refused start, matching a token to its garage, answering a short token like a wrong one, and keeping tokens out of replies, the log and the saved data
- the rest of parsing, such as which command, number and names a line gives, and that a good line is accepted; sending replies and writing the board's lines, and that a watcher's board matches the server's
- the limits on a line's length, on silence and on pace, and who gets or keeps a place on a full server
- that what was confirmed or shown survives crashes, power cuts and a full disk

A plain model replays generated days, and the scripts in test/ put the built server under load, also with little memory. slow/full_floor.py fills every quota.

## The code
| In src/ | Has |
|-|-|
| posts, rings, reports | What's on the floor |
| floor, news | The only code that changes it, and the record of changes for watchers |
| matching | The search for rings |
| commands, state | One command as one saved change, and the rules that the store enforces |
| promises | The terms in which the claims are written |
| protocol, rejection, lines | Requests, errors and the lines of the board |
| main, garages, talk | Starting up, signing in, and each connection |
