# Spare Parts Swap Floor
This is a server for mechanics who keep old taxis running. One of them often holds a part that another wants, though that other has nothing to give in return. So each garage posts the parts that it has and needs, and the server finds rings of three or four garages in which each gives one part and gets one. It shows those rings on a board that anyone can watch. When all its members accept a ring, it closes into a swap, and the rings that competed with it disappear. Each member then reports whether its part came and fits.

## A first swap
Start bash in this project's folder. These commands build the server, and move to an empty folder:

```sh
stet build
swapfloor=$PWD/tmp/main
cd "$(mktemp -d)"
```

Then paste this into the same shell. It lists three garages, starts the server, has them trade, and stops it again.

```bash
for name in ana beto caro; do echo "$name 0 example-token-of-$name"; done > garages.txt
"$swapfloor" --listen 127.0.0.1:7000 --garages garages.txt > server.log 2>&1 &
until grep -qs "listening on" server.log; do sleep 0.1; done

# Signs in as a garage, sends one line, and prints the reply to it.
ask() {
  echo "$1> $2"
  exec 3<> /dev/tcp/127.0.0.1/7000
  printf '%s\n' "LOGIN example-token-of-$1" "$2" QUIT >&3
  sed '1d;$d' <&3
}

ask ana "HAVE pump lada"
ask ana "NEED valve chevy"
ask beto "HAVE piston volga"
ask beto "NEED pump moskvich"
ask caro "HAVE valve chevy"
ask caro "NEED piston volga"
ask caro "FITS pump lada moskvich : file the flange"
ask beto MINE
ask ana "ACCEPT 8"
ask beto "ACCEPT 8"
ask caro "ACCEPT 8"
ask beto OWED
kill $!
```

It prints the lines below. Beto needs a pump for a Moskvich, and Ana's was made for a Lada, so ring 8 opens only once Caro has noted that it fits. The third yes closes that ring as swap 9.

```text
ana> HAVE pump lada
OK 1
ana> NEED valve chevy
OK 2
beto> HAVE piston volga
OK 3
beto> NEED pump moskvich
OK 4
caro> HAVE valve chevy
OK 5
caro> NEED piston volga
OK 6
caro> FITS pump lada moskvich : file the flange
OK 7
beto> MINE
HAVE 3 beto piston volga
NEED 4 beto pump moskvich
RING 8 ana gives beto pump lada for moskvich (have 1, need 4, fits 7); beto gives caro piston volga (have 3, need 6); caro gives ana valve chevy (have 5, need 2)
OK
ana> ACCEPT 8
OK open
beto> ACCEPT 8
OK open
caro> ACCEPT 8
OK closed 9
beto> OWED
OWED 9 ana gives beto pump lada for moskvich (have 1, need 4, fits 7)
OWED 9 beto gives caro piston volga (have 3, need 6)
OK
```

## Running a real floor
Give each garage a secret token to hand to its mechanic, and listen on the local network:

```sh
for name in ana beto caro; do echo "$name 0 $(openssl rand -hex 16)"; done > garages.txt
"$swapfloor" --listen 0.0.0.0:7000 --garages garages.txt
```

Mechanics connect with any program that sends lines, such as `nc` or `telnet`. Only a listed garage can trade, but anyone can send `WATCH` to follow the board. The floor is saved in the folder `data`, or the one given by `--data`.

**A token needs at least 16 bytes.** A shorter one gets `ERR bad_token`, just as a wrong one does, even if it's listed. The server still starts, and warns of it unless it's listed by its `sha256:` hash, which hides its length. Tokens travel unencrypted, so keep the server on a network that you trust.

**To change the list,** edit it and restart. If a garage has posts and isn't listed, the server names it and exits with code 2, and the floor is unchanged. Correct the list, or if the garage has really left, add `--remove NAME[,NAME…]`. **That removes its posts for good,** with the rings that rely on them. Its closed swaps and its reports stay. The start is also refused, with nothing removed, if `--remove` leaves out an unlisted garage that has posts, or names one that's still listed. It may name an unlisted one with no posts, so the same command works again after a power cut.

**To upgrade,** start the new server on the same folder, since older data still opens. Copy the folder first if you may want to go back, because an older server may refuse what this one saves. Older servers kept a ring open when its offer or fit note got a new remark, so ask the garages to reread the rings that they've accepted.

## The protocol
A request is one line of UTF-8. Its reply ends with a line that begins `OK`, or `ERR` and a one-word reason. `BYE` means that the server is closing the connection.

| Request | Does | Reply |
|-|-|-|
| `BOARD` | Lists every post and open ring | `HAVE`, `NEED`, `FITS`, `NOFIT`, `RING` and `ACCEPTED` lines, then `OK` |
| `WATCH` | Pushes the board, and then each change | `OK watching` |
| `SWAPS [BEFORE]` | Lists the latest 50 swaps, or the 50 before that number | `SWAP` lines, each followed by its `REPORT` lines, then `OK` |
| `HELP`, `QUIT` | List the commands, and close the connection | `#` lines, then `OK`; `BYE` |
| `LOGIN TOKEN` | Signs in, which the rest need | `OK GARAGE` |
| `HAVE PART ENGINE [: REMARK]` | Offers one part, made for that engine | `OK NUMBER` |
| `NEED PART ENGINE [: REMARK]` | Asks for one part, for that engine | `OK NUMBER` |
| `FITS PART FROM TO [: REMARK]` | Records that the part made for FROM also fits TO | `OK NUMBER` |
| `NOFIT PART FROM TO [: REMARK]` | Says never to offer you the part made for FROM as a substitute for TO | `OK NUMBER` |
| `EDIT POST LINE` | Corrects your post. LINE is the post as you'd now type it | `OK`. See [Editing a post](#editing-a-post) |
| `WITHDRAW POST` | Takes back your post, and ends the rings that rely on it | `OK` |
| `MINE` | Lists your posts, your rings and your latest 50 swaps | The same lines, then `OK` |
| `ACCEPT RING` | Says yes, and is safe to repeat | `OK open`, or `OK closed SWAP` |
| `DECLINE RING` | Ends an open ring, even after your yes | `OK` |
| `OWED [BEFORE]` | Lists the legs that you give or receive and that have no report, from the latest 50 swaps that have one, or the 50 before that number | `OWED SWAP LEG` lines, newest swap first, then `OK` |
| `REPORT SWAP OUTCOME [: REMARK]` | Says what became of the part that you were promised | See [After a swap](#after-a-swap) |

**Once you've signed in, a refused LOGIN closes the connection,** whatever its error, and nothing sent after it is carried out. That goes for any line whose first word is LOGIN. **Other typos, such as `LOGN` or `LOGIN:`, leave you signed in,** so at a shared computer, wait for `OK` and your garage's name before you go on.

**Once a swap has closed, it's too late to back out.** A DECLINE of a ring that became a swap you're in gets `ERR swapped SWAP`, and so does a WITHDRAW or an EDIT of your own offer or want that a swap used up. Anything else that's off the board gets `ERR missing`, including a rival ring that the swap ended.

**A part or an engine is one word, and a remark follows a colon,** as in `HAVE water-pump lada : call at 8:30`. The first colon starts the remark, with or without spaces around it, and a colon with nothing after it means no remark. Before it come exactly two names, or three for FITS and NOFIT. Fewer get `ERR usage`, and more get `ERR extra_words`. BOARD, MINE and WATCH write ` : ` before a remark.

`HAVE water pump`, with no engine, can't be told from a good line. It offers a `water` for the engine `pump`, and would match `NEED water pump`. A saved post keeps the part and engine that it was first read as, so if the board shows one like `water pump : lada`, correct it with EDIT.

**Your NOFIT outranks every fit note,** even your own or a later one. It covers only what you receive, and only that part in that direction. It ends the open rings that would give you that substitute, whoever has accepted. That isn't a decline, so once no NOFIT bars a ring, it can form again, with a new number and no acceptances.

Pushed lines begin with `* `, and never come in the middle of a reply. `* BOARD` means to start from an empty board, and is sent again to a watcher who falls too far behind. `* LIVE` ends that copy. `* EDITED` is followed by a post's new line, which replaces the one with that number. `* GONE NUMBER` removes a post or a ring, and gives the cause: `withdrawn POST`, `declined GARAGE`, `swapped SWAP`, `nofit POST` or `edited POST`.

### Editing a post
`EDIT 4 NEED pump moskvich : red taxi` replaces the names and the remark of post 4, so a LINE with no remark removes the remark. The post keeps its number, and it works even when your quota is full. Rings that the edit makes possible open as usual.

**A declined ring stays declined while it has the same names.** It's the same ring if it sends the same offers to the same wants, by number, and each of those has the names that it had then. So new names make a new ring. A new remark, a new or changed fit note or NOFIT, or names that are changed and changed back undo no decline.

**Any change to an offer or a fit note ends the open rings that rely on it,** even one to its remark, since their yeses were given to what it said before. So do new names on a want. A ring that's still possible forms again, with a new number and no acceptances. A NOFIT with new names ends the rings that it now bars. A new remark on a want or a NOFIT keeps every ring and yes.

LINE is a HAVE, NEED, FITS or NOFIT, which is read and refused as a new post is, and anything else gets `ERR usage`. Then, in this order, a number that's no post on the board gets `ERR swapped` or `ERR missing`, another garage's post `ERR not_yours`, a LINE of another kind than the post `ERR wrong_kind`, and one identical to another of your posts `ERR duplicate`.

Watchers get `* EDITED` before whatever the edit causes. An edit that leaves the post as it was gets `OK`, and pushes nothing.

### After a swap
| OUTCOME | Means | Does | Reply |
|-|-|-|-|
| `got` | It came and fits | Nothing more | `OK` |
| `missed` | It never came | Posts your want again | `OK need NUMBER` |
| `misfit` | It doesn't fit | The same. For a substitute, it then posts your NOFIT, with the report's remark | `OK need NUMBER`, or `OK need NUMBER nofit NUMBER` |

The want has a new number, and the part, engine and remark that it had when the swap closed. It has no remark if the swap closed on a server from before there were reports. If you already have an identical want or NOFIT, remark included, that one is named instead. If a new one would pass its quota, you get `ERR quota`, and nothing is recorded or posted. The swap stays closed, and its offer never comes back.

Repeating your current outcome gives its first reply and changes nothing. Any other gets `ERR reported`, except that `got` or `misfit` may replace `missed`, remark and all. A late `got` touches no post, so withdraw the want if you no longer need it. A late `misfit` posts or names your NOFIT as a first one does, but never posts a want. Its reply has the number that `missed` gave, even if that want has gone.

A number that's no swap gets `ERR missing`, and a swap that you aren't in gets `ERR not_yours`.

A report is written `REPORT SWAP GARAGE OUTCOME`, with ` : ` before any remark. It's in SWAPS and MINE but not on BOARD, and watchers get it before whatever it causes.

## Limits
There can be 200 garages, each with 50 offers, 50 wants, 100 fit notes and 100 NOFITs. A name is up to 48 bytes of letters, digits and `-_./`, in which case doesn't count and accents do. A remark is up to 200 bytes, not counting the colon that starts it. An offer or a want is in at most 5 open rings at once, and others take their turn as those go. Only a garage's newest 200 declines are remembered, so a ring that waits behind more than 200 others may never be shown.

- **Allow a full floor 256 MB of memory.** The server uses what the machine has, unless you set a limit such as `STET_MEMORY=256M`. All 60,000 of the longest posts fit in 128M, but an edit that makes 16,500 rings form again needs more than 192M. With too little, a change has its connection reset with no reply. With 64M, at about 46,000 posts and 13,000 rings, that happened even to changes that would have shrunk the floor. BOARD still works then, nothing is lost, and a start with more memory cures it.
- **Watchers who stop reading can use up a small server's memory,** if rings are changing by the thousand. With 128M and 6,500 rings ending and forming again, the edit that caused it had its connection reset once 27 watchers had stalled. Small changes still worked, and it cleared in about a minute.
- **Stop the server before you copy its folder.** A copy that's taken while it runs, or after it was killed, can lose confirmed changes if it's cut short, and the server starts on it with only a line in the log.
- **One garage's edits can hold up a very full floor.** Each edit to a fit note ends all the rings that cite it, and they may all form again. With 16,500 rings on one note, 100 such edits on 100 connections kept another garage waiting for 35 seconds.
- **A swap keeps neither its offers' remarks nor its notes' words.** It cites a note by number, and that note may later be edited or withdrawn. So write down what you need, such as `file the flange`, before you accept.
- **An edited note may be cited ahead of another's warning.** A new ring cites the oldest note for its substitute, going by number, however lately that was edited. Read the board's other notes on a substitute before you accept it.
- **Two missed parts with identical wants bring back one want.** If you still need both, post the second again with another remark.

## What is proved, and what is only tested
`stet prove` checks the proofs, and `stet test --scripts` runs the tests.

**These are proved,** for any commands in any order, once they're past sign-in and the rate limit:
- A swap closes just when each member has accepted that very ring, and only a member can accept or decline it. While a ring is open, its legs, offers and fit notes never change, and it keeps its yeses unless it's declined, a post of it goes or is edited in a way that ends it, or a NOFIT bars it.
- A swap uses up just its own offers and wants, and is never changed. No offer or want is in two swaps, or in an open ring once it's been swapped. This goes by the post's number, so a part that's posted twice counts as two.
- Each leg of an open ring joins an offer to a want for the same part. Their engines are the same, or one note on the board leads straight from one to the other, and the receiver has no NOFIT for it.
- Nobody else can post, edit, withdraw or report in your name. Their command removes your post only by closing a swap that uses it.
- A well-formed post is refused only if it's a duplicate or over the quota. You can withdraw any post of your own, and edit it if that keeps its kind and makes no duplicate. What you post is stored as you gave it, and none of these touches another post. A command that the floor refuses changes nothing.
- A report posts only the want and the NOFIT that its outcome calls for, and one swap brings your want back at most once.
- If you back out of your own swap too late, you never get `ERR missing`, and `ERR swapped` only ever names such a swap.
- A command runs only for the garage of that connection's latest accepted LOGIN, whose token has at least 16 bytes. Once a garage has signed in, nothing is carried out after a refused LOGIN.
- A remark is only ever the words after a line's first colon.
- A start removes the posts of just the garages that were read from `--remove`, and is refused if another unlisted garage has a post.

The proofs are about a command once it's been read, and about the floor as it's stored. They take the store library's word for its tables and for saving them, so a valid command can still be refused if it can't be saved. They follow a floor that began empty, don't check the data that's read at startup, and say nothing of a command that panics, which isn't saved.

**These are checked as the server runs.** The search for rings isn't proved, so each ring that it proposes is checked against the posts and the NOFITs, and for having three or four different garages in a circle. The store refuses a change that breaks a rule in src/state.stet.

**These are only tested,** by simulated scenes, by a plain model that replays generated days, and by scripts that put the built server under load:
- The search finds every ring that has room, in the order that NOTES.md gives, and cites the oldest note. A declined ring stays away, and hides no other.
- A line is read as the command that it spells, including whether its first word is LOGIN. A token names its garage, and stays out of replies, the log and the saved data. The list of garages and `--remove` are read correctly.
- A refusal gives the right reason. A report names an identical post in place of a new one, and gets `ERR quota` only when it has to.
- Replies, listings and pushed lines show what's stored, so a watcher's board matches the server's.
- The limits on a line's length, on silence, on pace and on a full server hold.
- What was confirmed or shown survives crashes, power cuts and a full disk, and older data opens.

## The code
| Where | Has |
|-|-|
| src/posts, rings, reports | What's on the floor |
| src/floor, news | The only code that changes it, and the record of changes for watchers |
| src/matching | The search for rings |
| src/commands, state | One command as one saved change, and the rules that the store enforces |
| src/promises | The rules of NOTES.md as the claims state them, and where each is claimed |
| src/command_specs | What each command is claimed to do |
| src/protocol, rejection, lines | Requests, errors and the lines of the board |
| src/main, garages, talk | Starting up, signing in, and each connection |
| src/scenes/ | Tests of the whole server, with a file for each subject |
| test/, slow/ | Scripts that run the built server. slow/full_floor.py fills every quota, and is run by hand |
