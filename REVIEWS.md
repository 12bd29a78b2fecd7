# Reviews

## 2027-01-06, at e41d7a5

One bug was found. All of this was seen on the built server.

### Bug: slow clients get a prompt client's replay cut off when memory is nearly full
**Input.** Start with `STET_MEMORY=128M`.
1. Assign Ann and Bob to p1. Ann's report is `x` and 262,143 line breaks, which is just 256 KiB.
   Bob's is `Accept.` Both disconnect.
2. Fill the server until a change gets `ERR try_later`. I had 24 other reviewers send comments of
   16 KiB on papers of their own.
3. Open 8 connections as Ann. On each, send `FOLLOW p1 0` 20 times, and read nothing.
4. Bob connects, sends `FOLLOW p1 0` and reads at once.

**The right answer** is `OK 2` and both reports. README.md gives 128 MB as enough to replay the largest
reports on a full server, and to hold 64 connections, and about ten are in use here. It also says that
"a slow client delays nobody else and misses nothing", and that "reading is never limited". Rule 6 in
NOTES.md promises Bob the whole replay.

**The program** sent `OK 2` and then reset Bob's connection, with no message, `ERR` or `BYE`. It did so
on all six tries, and to an editor too. The log has `task stopped: Memory`. With 7 stalled connections,
or once the 8 had closed, Bob got both reports. No saved data was lost.

It needs neither blank lines nor a completely full server. These two were filled with README.md's
ordinary papers, and each stalled client sent one `FOLLOW`:
- On a full server, 30 clients stalled on a paper with 24 reports of 256 KiB of prose. Bob was then
  reset when he replayed one such report on a different paper.
- With only 3,000 papers, 60 clients stalled on a paper with 8 reports like Ann's. 21 were reset, well
  inside the minute that a slow client is allowed.

### For the owner to decide
These are documented or look deliberate, but could hurt a user.
- **A data file that's cut short after a crash is accepted.** I killed the server, and cut `state.1`
  back to before Ann's confirmed report, as a bad copy might. It started, even with `DATA_THERE=1`, and
  logged one line about a torn write. Ann had read Bob's report, and could now commit a different one.
  After a clean stop, a file that had lost writes was refused.
- **A full disk stops `RESET` and `UNASSIGN`, but not reading.** Both got `ERR try_later`, so someone
  with a leaked secret or a conflict of interest can't be shut out until there's room.
- **Signed-in reviewers can leave no room for an editor.** At 128 MB, 8 reviewers with 8 idle
  connections each got the editor `BYE busy`. Those connections never time out.
- **A reviewer who is taken off and put back stops getting messages, and isn't told.** After an editor
  undoes a slip, their open connection just looks like a quiet discussion. Once they follow again,
  they also get all that was said while they were off.
- **`ROSTER` of a mistyped paper gets `OK 0`,** just like a paper whose reviewers were all taken off.
  `FOLLOW` gets `ERR missing` for the same id.
- **An editor's secret can be as short as `abc`.** From the loopback address, as through a local proxy,
  1,000 wrong guesses took 0.07 s.
- **A comment that's sent again is posted twice,** for good. The owner has already accepted this.

### Tried, and found right
- Ids that are prefixes of each other, a reviewer named `editor`, text that looks like commands or
  messages, dots, CR LF, bad UTF-8, odd numbers, the size limits, and a report that's cut off.
- 12 reviewers' connections and two editors racing `REPORT`, `COMMENT`, `ASSIGN` and `UNASSIGN` through
  25 kills. In about 90,000 messages, nothing confirmed or shown was lost, nothing refused was saved,
  no replay had a gap, no pseudonym changed, and nothing reached a reviewer who was blind or off.
- Repeats, refusals and restarts with memory full, and a disk that refuses writes.
- A second server on the same folder, a linked folder, one replaced while in use, and data files that
  were missing, empty or damaged in the middle.
- An editor following 9,000 papers (8 s in all), listings of 1,000 papers with the largest reports, and
  300 connections that never signed in.

### What README.md called proved
I made these slips together in a scratch copy, and every claim was still proved. The program has none
of them, and README.md now says that these parts are only tested.
- `UNASSIGN` and `RESET` answer `OK` and change nothing, for one paper and one name.
- `ASSIGN` uses a different paper from the one that was sent.
- An editor is sent `OK` in place of `ERR try_later`.
- A reviewer's connection never sends the messages of the papers that it follows.

README.md also said that only `FOLLOW` can repeat a message. A reviewer who is put back and sends their
report again gets the paper from message 1, on the same connection too.

## 2027-01-06, a second review, at 7db2b21

Two bugs were found, and neither loses saved data or shows anyone what they shouldn't see. The code
hasn't changed since the review above, so its bug is still open. All of this was seen on the built
server.

### Bug: reviewers who send large reports together are cut off, on a server that has room for them
This is akin to the bug above, but it hits writers, and nobody has stopped reading.

**Input.** Start with `STET_MEMORY=128M`.
1. Enroll 60 reviewers, and assign each to a paper of their own.
2. Store 3,400 of README.md's ordinary papers, and close the connections that did it.
3. All 60 connect, and send `REPORT` with 256 KiB of prose, in lines of 76 bytes. They send their
   closing dots 50 ms apart, beginning a second later.

**The right answer** is `OK 1` for each, or at worst `ERR try_later`. README.md gives 128 MB as enough
for 64 connections and about 4,300 papers, allows a report 256 KiB, and says that each command gets
`OK` or `ERR`. NOTES.md says that changes get `ERR try_later` when memory is full.

**The program** reset 3 of the connections with no `ERR` or `BYE`, and 4 on a second try. The log has
`task stopped: Memory`. Sent again one at a time, all 60 reports were accepted. With 3,800 papers
stored, it reset 17 and then 18. On a full server, 30 such reviewers were enough for 7 to be reset in
place of `ERR try_later`. So were 20, for 5, when each report was one long line.

### Bug: an editor takes minutes to follow every paper of a very large journal
This is minor, since it takes tens of thousands of open papers.

**Input.** Start with `STET_MEMORY=128M`. Enroll 40 reviewers, and assign each to 1,000 papers of
their own. Nobody writes anything. On one connection, an editor sends `FOLLOW paper 0` for all 40,000,
as README.md says to do after reconnecting, and reads the replies as they come.

**The right answer** is 40,000 lines of `OK 0` within seconds. No limit is set on what an editor may
follow, and the same commands took 7.6 s in all when they were sent on 40 connections in turn.

**The program** gave the right replies, but took 27 s for the first 20,000, 75 s for 30,000 and 143 s
for 40,000. While that connection stayed open, another editor's 1,000 comments took 3.3 s to be posted
and delivered. Once it had closed, posting 1,000 more took 0.25 s.

### For the owner to decide
These are documented or look deliberate, but could hurt a user.
- **Closed papers count towards a reviewer's 1,000 for good.** With all 1,000 decided, `ASSIGN` got
  `ERR quota` and `UNASSIGN` got `ERR closed`. That reviewer needs a new name to review again.
- **A report with a line that's just a dot is committed short, and is final.** I sent `First part`, `.`
  and `the rest`, as someone pasting into `nc` might. The first line became the report, the rest ended
  the connection, and the whole text then got `ERR final`.
- **A pasted line that begins with an ellipsis is changed without warning.** `... and so on` was stored
  as `.. and so on`. README.md gives the rule, but also suggests `nc`, which doesn't double the dot.
- **A paper with a mistyped id stays in the editor's `PAPERS`.** After `ASSIGN ms-110 bob` is undone,
  it's listed as `ms-110 0 0 0` until someone decides it.
- **A page break gets a whole report refused.** Text that's taken from a PDF often has form feeds, and
  `ERR text` doesn't say which character or line is at fault.
- **README.md's "about 360 KB in a minute" is a little low.** Clients that began a long replay at full
  speed and then read a steady 400 or 450 KB a minute were reset, in 3 of 4 tries. None was at 500 KB or
  more. Clients that were slow from the start, with the default buffer, were kept at 300 KB.

### Tried, and found right
- The time limits, in real time. Silent connections got `BYE idle` after a minute or after 30, just as
  NOTES.md says, and listeners were still sent a live comment after 31 minutes.
- A `COMMENT`, an `UNASSIGN` and a closing dot that were cut off before their line break. None took
  effect. A live message also reached a client that was halfway through a command.
- Every Unicode character in a comment, and tabs, no-break spaces and extra spaces in commands. No line
  of a report was run as a command. Besides what the documents list, only the private-use characters
  U+10FE80 to U+10FEFF are refused.
- Data from the builds at ecba752 and 0a8c287, after a kill or a clean stop, with up to a full 128 MB.
  It opened with the same limit and the same rosters, and `UNASSIGN` and `ASSIGN` worked on it.
- Filling 128 MB and restarting, five times over, with each of ten sizes of message from 20 bytes to
  256 KiB. It always started again. README.md's 4,300 papers and its warning at half full are right.
- 14 restarts after a kill, on a store that grew to 5,739 reports of 60 KB. Every confirmed one came back
  whole. I didn't manage to land a kill while the store was rewriting its log.
- `SIGTERM` during 9,000 pipelined `ENROLL`s, half a report and a stalled replay. Just those who got `OK`
  were enrolled, and the half report wasn't saved. Replies also survive a command that ends the session.
- A secret's places after 1,000 reconnections, ending in five different ways. None got `ERR quota`.
- 112 connections that each followed 1,000 papers. Live messages reached them all, and
  others' commands stayed under a millisecond. A client that replayed 78 MB 60 times over held nobody
  up for more than 9 ms.
