# Reviews

## 2027-01-06, at e41d7a5

One bug was found. All of this was seen on the built server.

### Bug: slow clients get a prompt client's replay cut off when memory is nearly full
**Input.** Start with `STET_MEMORY=128M`.
1. Assign Ann and Bob to p1. Ann's report is `x` and 262,143 line breaks, which is just 256 KiB.
   Bob's is `Accept.` Both disconnect.
2. Fill the server until a change gets `ERR try_later`. I had 24 other reviewers send comments of
   16 KiB on papers of their own.
3. Open 8 connections as Ann. On each, send `FOLLOW p1 0` 20 times, and read nothing.
4. Bob connects, sends `FOLLOW p1 0` and reads at once.

**The right answer** is `OK 2` and both reports. README.md gives 128 MB as enough to replay the largest
reports on a full server, and to hold 64 connections, and about ten are in use here. It also says that
"a slow client delays nobody else and misses nothing", and that "reading is never limited". Rule 6 in
NOTES.md promises Bob the whole replay.

**The program** sent `OK 2` and then reset Bob's connection, with no message, `ERR` or `BYE`. It did so
on all six tries, and to an editor too. The log has `task stopped: Memory`. With 7 stalled connections,
or once the 8 had closed, Bob got both reports. No saved data was lost.

It needs neither blank lines nor a completely full server. These two were filled with README.md's
ordinary papers, and each stalled client sent one `FOLLOW`:
- On a full server, 30 clients stalled on a paper with 24 reports of 256 KiB of prose. Bob was then
  reset when he replayed one such report on a different paper.
- With only 3,000 papers, 60 clients stalled on a paper with 8 reports like Ann's. 21 were reset, well
  inside the minute that a slow client is allowed.

### For the owner to decide
These are documented or look deliberate, but could hurt a user.
- **A data file that's cut short after a crash is accepted.** I killed the server, and cut `state.1`
  back to before Ann's confirmed report, as a bad copy might. It started, even with `DATA_THERE=1`, and
  logged one line about a torn write. Ann had read Bob's report, and could now commit a different one.
  After a clean stop, a file that had lost writes was refused.
- **A full disk stops `RESET` and `UNASSIGN`, but not reading.** Both got `ERR try_later`, so someone
  with a leaked secret or a conflict of interest can't be shut out until there's room.
- **Signed-in reviewers can leave no room for an editor.** At 128 MB, 8 reviewers with 8 idle
  connections each got the editor `BYE busy`. Those connections never time out.
- **A reviewer who is taken off and put back stops getting messages, and isn't told.** After an editor
  undoes a slip, their open connection just looks like a quiet discussion. Once they follow again,
  they also get all that was said while they were off.
- **`ROSTER` of a mistyped paper gets `OK 0`,** just like a paper whose reviewers were all taken off.
  `FOLLOW` gets `ERR missing` for the same id.
- **An editor's secret can be as short as `abc`.** From the loopback address, as through a local proxy,
  1,000 wrong guesses took 0.07 s.
- **A comment that's sent again is posted twice,** for good. The owner has already accepted this.

### Tried, and found right
- Ids that are prefixes of each other, a reviewer named `editor`, text that looks like commands or
  messages, dots, CR LF, bad UTF-8, odd numbers, the size limits, and a report that's cut off.
- 12 reviewers' connections and two editors racing `REPORT`, `COMMENT`, `ASSIGN` and `UNASSIGN` through
  25 kills. In about 90,000 messages, nothing confirmed or shown was lost, nothing refused was saved,
  no replay had a gap, no pseudonym changed, and nothing reached a reviewer who was blind or off.
- Repeats, refusals and restarts with memory full, and a disk that refuses writes.
- A second server on the same folder, a linked folder, one replaced while in use, and data files that
  were missing, empty or damaged in the middle.
- An editor following 9,000 papers (8 s in all), listings of 1,000 papers with the largest reports, and
  300 connections that never signed in.

### What README.md called proved
I made these slips together in a scratch copy, and every claim was still proved. The program has none
of them, and README.md now says that these parts are only tested.
- `UNASSIGN` and `RESET` answer `OK` and change nothing, for one paper and one name.
- `ASSIGN` uses a different paper from the one that was sent.
- An editor is sent `OK` in place of `ERR try_later`.
- A reviewer's connection never sends the messages of the papers that it follows.

README.md also said that only `FOLLOW` can repeat a message. A reviewer who is put back and sends their
report again gets the paper from message 1, on the same connection too.
