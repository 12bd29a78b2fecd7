# Blind reviewer discussion relay

This is a TCP server for a journal, where a manuscript's reviewers discuss it under pseudonyms. It
makes each reviewer form their own opinion first: they see nothing that colleagues wrote about a paper
until their own report on it is final and on disk. An editor assigns the reviewers, can read and join
the discussion, and closes it with a decision.

## A first review

Build the server, make a secret for an editor, and start it:

    stet build
    SECRET=$(python3 -c 'import secrets; print(secrets.token_hex(16))')
    echo "$SECRET"
    EDITORS="eve:$SECRET" tmp/main --listen 127.0.0.1:7000 --data data

The editor, Bob and Ann each need a terminal of their own, where they connect with a line client such
as `nc 127.0.0.1 7000`. Below, `>` marks what they type. Your secrets and pseudonyms will differ, so
use the ones that you're shown.

The editor signs in with the secret that was printed, enrolls two reviewers and assigns them a paper:

    > EDITOR 5f1c…
    OK
    > ENROLL ann
    OK 9b2e…
    > ENROLL bob
    OK 47d0…
    > ASSIGN ms-101 ann
    OK amber-heron
    > ASSIGN ms-101 bob
    OK teal-wren

Bob signs in with the secret that the editor passed on to him, and reports. A line with just a dot
ends the report and makes it final:

    > REVIEWER 47d0…
    OK bob
    > REPORT ms-101
    > The sample is too small.
    > .
    OK 1
    MESSAGE ms-101 1 teal-wren report 1
    | The sample is too small.

Ann can't read his report until she has committed her own. Bob then gets her messages too:

    > REVIEWER 9b2e…
    OK ann
    > FOLLOW ms-101 0
    ERR blind
    > REPORT ms-101
    > The method is sound.
    > Accept.
    > .
    OK 2
    MESSAGE ms-101 1 teal-wren report 1
    | The sample is too small.
    MESSAGE ms-101 2 amber-heron report 2
    | The method is sound.
    | Accept.
    > COMMENT ms-101 Which sample?
    OK 3
    MESSAGE ms-101 3 amber-heron comment 1
    | Which sample?

The editor catches up, joins in and decides. Ann and Bob get messages 4 and 5 too:

    > PAPERS
    OK 1
    | ms-101 2 2 3
    > FOLLOW ms-101 0
    OK 3
    MESSAGE ms-101 1 teal-wren report 1
    | The sample is too small.
    MESSAGE ms-101 2 amber-heron report 2
    | The method is sound.
    | Accept.
    MESSAGE ms-101 3 amber-heron comment 1
    | Which sample?
    > COMMENT ms-101 The one in table 2.
    OK 4
    MESSAGE ms-101 4 editor comment 1
    | The one in table 2.
    > DECIDE ms-101 4 revise
    > Please enlarge the sample.
    > .
    OK 5
    MESSAGE ms-101 5 editor revise 1
    | Please enlarge the sample.

Take care when you paste into `nc`, since it sends each line just as it is:
- A line with just a dot commits the report there, short and for good, and the lines after it are read
  as commands. A line that begins with `...` loses a dot. To avoid both, double any dot that begins a
  line.
- An empty line in place of a command gets `ERR unknown`, and ends the session.
- Text that's taken from a PDF often has form feeds, and a report with one gets `ERR text`.

## Running it for a journal

### Secrets and access

`EDITORS` holds `name:secret` pairs, separated by commas. Use random secrets, since guesses that come
through a proxy aren't slowed down. Connections aren't encrypted, so use a TLS proxy or a tunnel to
reach the server from another machine.

Limiting connections that haven't signed in is a job for a proxy or firewall. Without one, a client
that has no secret can open enough of them to get others `BYE busy`.

Editors are trusted, so someone who reviews a paper shouldn't hold an editor's secret. With one, they
could read the discussion early, decide the paper, or replace a colleague's secret.

### The data

Everything is saved in the `--data` folder and also kept in memory, and nothing is ever deleted. After
the first start, set `DATA_THERE=1`, so that a missing folder stops the server instead of starting it
empty.

When the disk is full, every change gets `ERR try_later`, while reading goes on. That includes `RESET`
and `UNASSIGN`, so you have to make room before you can shut anyone out.

If a data file is cut short after a crash, as by a bad copy, the server still starts, and only logs one
line about a torn write. What was cut off is lost, so a reviewer whose report was there can commit a
different one, even if they've read their colleagues'. Look at the log after you restore a folder.

### Memory

`STET_MEMORY` sets the memory limit, which is otherwise the container's or the machine's. Give the
server at least 128 MB, or a crowd may get clients cut off once it's full. An ordinary paper here has
three reports of 5 KB and six comments of 500 bytes.

| `STET_MEMORY` | Connections | Of those, reviewers may hold | Ordinary papers |
|-|-|-|-|
| `128M` | 64 | 60 | about 3,700 |
| `256M` | 128 | 124 | about 8,000 |

Beyond those, new connections get `BYE busy`, and changes that add data get `ERR try_later`. For more
of either, restart on the same folder with a higher `STET_MEMORY`. Each further 128 MB holds about as
much again. The log warns when half of the memory is used. For many hundreds of connections, raise the
limit on open files too.

A folder that an earlier build filled, with about 4,300 papers at 128 MB, still opens with the same
limit and can be read. It needs a higher one to take anything new.

There's one known limit. Once saved data and the papers that editors follow take more than about 70% of
the memory, the heaviest crowd can get someone cut off. That's dozens of connections that each follow
about 1,000 papers with long ids, and stop reading. New data is refused at 65%, so only a folder from an
earlier build, or editors who follow tens of thousands of papers on a full server, can get that high.
The remedy is to restart with a higher `STET_MEMORY`.

## The protocol

Lines are UTF-8, and end in LF or CR LF. The first is `EDITOR secret` or `REVIEWER secret`. Each
command gets `OK …` or `ERR word`, in order, and a change is on disk before its `OK`. `QUIT` ends a
session. Names and paper ids have 1 to 64 characters from `a-z 0-9 - _ . @`.

Up to 8 connections can be signed in with one reviewer's secret. Another gets `ERR quota` in place of
`OK name`, and is closed. After `RESET`, the new secret has all 8 places at once. Editors have no such
limit.

Reviewers together may hold all but 4 of the server's connections, and always at least one. Another
gets `BYE busy` in place of `OK name`, and is closed. `ERR denied` and `ERR quota` come first. Editors
can use any free connection, and nobody who has signed in is dropped to make room.

| Editor's command | Reply | |
|-|-|-|
| `ENROLL name` | `OK secret` | The secret is shown only this once. |
| `RESET name` | `OK secret` | Replaces a lost or leaked secret, and ends the sessions that used it. |
| `ASSIGN paper name` | `OK pseudonym` | A paper exists once it has had a reviewer. It's safe to repeat. |
| `UNASSIGN paper name` | `OK` | Takes a reviewer off an open paper, whether or not they've committed. A repeat gets `ERR unassigned`. |
| `ROSTER paper` | `OK n` | Then n lines: `\| name pseudonym pending` or `… committed`. A paper that has never had a reviewer gets `ERR missing`. |
| `PAPERS` | `OK n` | Then a line for each open paper, in order of id: `\| paper reviewers reports latest`. Those are two counts, and the latest message's number or 0. |
| `FOLLOW paper after` | `OK latest` | As for a reviewer, but it needs no report. Nothing else starts an editor following. |
| `COMMENT paper text` | `OK number` | As for a reviewer. Its author is shown as `editor`. |
| `DECIDE paper last verdict` | `OK number` | A letter follows, in a report's form. The verdict is `accept`, `revise` or `reject`. `last` is the latest message that you've read, or 0, and has to be the paper's latest. |

| Reviewer's command | Reply | |
|-|-|-|
| `PAPERS` | `OK n` | Then n lines: `\| paper pseudonym pending` or `… committed`, with ` closed` at the end once it's decided. |
| `REPORT paper` | `OK number` | The report's lines follow, and a lone `.` commits it. A line that begins with two dots loses one. The connection then follows the paper from its start, if it wasn't following it. |
| `COMMENT paper text` | `OK number` | The text is the rest of the line. |
| `FOLLOW paper after` | `OK latest` | Sends every message numbered above `after`, and then live ones. Use 0 for all. |

A message is `MESSAGE paper number author kind n`, and then n lines that each begin with a bar and a
space. The author is a pseudonym or `editor`, and the kind is `report`, `comment` or a verdict. Each
paper's messages are numbered from 1, and you get your own too. They can arrive before or after any
reply, but never inside one. After reconnecting, send `FOLLOW` for each paper, with the number of the
last message that arrived whole.

A reviewer who is taken off a paper gets `ERR unassigned` for `REPORT`, `COMMENT` and `FOLLOW` on it.
They're left out of its roster, its counts and its 100 reviewers, and it's left out of their `PAPERS`
and their 1,000 papers. Their connections stop following it, and go on with their others. Messages
that were on their way may still arrive, whole. What they wrote stays, and nobody is told. The paper
goes on even with no reviewers. `UNASSIGN`'s refusals are `bad`, `missing`, `unassigned` and `closed`,
in that order.

`ASSIGN` puts them back, with the same pseudonym, and with their report still final if they made one.
They then have to follow the paper again, and can read what was written while they were off.

A decision closes its paper for good, so a revised manuscript needs a new id. Editors, and reviewers
who committed, can still replay everything. A reviewer who hadn't committed stays blind, and gets
neither the editor's comments nor the decision. A report or an assignment that's repeated is answered
as before, and the same verdict and letter get the same `OK`, whatever `last` is.

Nobody can be taken off a closed paper, so it counts towards its reviewers' 1,000 papers for good.
Someone who has 1,000 closed ones has to be enrolled under a new name to review again.

| `ERR` | Meaning |
|-|-|
| `unknown`, `denied`, `too_long` | Not a command of yours, a wrong secret, or over a size limit. The connection ends. |
| `bad`, `text` | A malformed argument, or text that's blank, isn't UTF-8 or has a control character other than a tab. A form feed is one of those, and U+10FE80 to U+10FEFF are refused too. |
| `exists`, `missing` | That reviewer is already enrolled, or isn't. To an editor, `missing` also means a paper that has never had a reviewer. |
| `unassigned`, `blind` | It isn't your paper, or you haven't committed your report on it. To an editor, `unassigned` means that the reviewer isn't on the paper. |
| `final` | You've committed a different report, or the paper has a different decision. |
| `ahead`, `stale` | There's no such message yet, or there's a later one than the decision's `last`. |
| `closed` | The paper is decided, and takes no comment, first report or change of reviewers. |
| `quota` | Over 8 connections for a secret, 100 reviewers on a paper, 1,000 papers for a reviewer, 1,000 comments on one paper by one reviewer or by all the editors together, or a reviewer's allowance. |
| `try_later`, `uncertain` | The change wasn't saved, or may not have been. `try_later` can also mean that there's no memory for an editor to follow another paper. |

A report or a letter may have 256 KiB, and a comment 16 KiB. After `uncertain` or a lost reply, it's
safe to send the same report or decision again. A comment would be posted twice, so look at the replay
first.

When many large reports or letters arrive together at a server that's nearly full, some get
`ERR try_later`. The session goes on, and they can be sent again.

Each paper that an editor's connection follows takes up to 150 bytes of the room for papers, until the
connection ends. Once these and the saved data take 75% of the memory, a connection that follows 100
papers gets `ERR try_later` for another. So even a full server has a tenth of its memory for them, which
at 128 MB is over 80,000 between all the editors.

One reviewer's comments, over all their papers, may total 4 MiB (4,194,304 bytes of UTF-8 text). One
that would go over that allowance gets `ERR quota` and uses none of it, so a shorter one may still
fit. The total survives restarts and `RESET`. Reports don't count, editors have no allowance, and
reading uses none.

A slow client delays nobody else and misses nothing. But one that's far behind may be dropped if it
reads less than about 360 KB in a minute, and then has to reconnect and ask for the rest. That figure
depends on the client's receive buffer. With a buffer of 128 KB, nobody was seen to be dropped at 400 KB
a minute. With the default one, which a fast start grows to megabytes, some were dropped even at
2,000 KB a minute.

The server may also end a session with `BYE idle`, `BYE busy` or `BYE shutdown`.

## What's proved

`stet prove` shows that the statements below hold for every input, and not just for those that a test
tries. The numbers are those of the rules in NOTES.md. The proofs share these limits:
- They start from a command that has been read and parsed.
- For an editor's command, they cover the rule that it applies. That the command does apply it, to
  the paper and reviewer that were named, and that the editor gets the right reply, is only tested.
- They rely on the library's store to keep what's saved, and to show only what's on disk.
- They rely on the saved data being sound: no gaps in the numbering, a report for everyone who has
  committed, no pseudonym that's shared or is `editor`, and nobody over their allowance. A new store
  is proved sound, and so is every change to it, but data that's loaded isn't checked for this.
- None says that a command finishes, or that a connection isn't cut off by a panic or lack of memory.

**Blind review (1, 5).**
- A message is only sent once it's on disk. It only goes to a reviewer whose own report on that paper
  is on disk too, and whose secret is still current.
- A reviewer's replies and messages depend only on their own assignments and allowance, on which of
  their papers are closed, and on the discussions that they've reported on and are still part of. So
  they can't give away a colleague's name, or anything in another discussion. The one exception is the
  number in the `OK` for a first report, which is sent once that report is on disk.
- In a discussion that they can't read, a colleague's writing or an editor's comment changes nothing
  that they can see. Any two decisions there look the same, whatever their verdicts and letters.
- During a session they're sent nothing but those replies and messages, `ERR` lines and `BYE quit`.
  The line that ends a session in any other way is only tested.
- These proofs don't cover timing, or an `ERR` that doesn't come from the rules, such as `try_later`
  when others have filled the disk. Nor do they hide what someone gives away in their own text.

**Reports and comments (2, 3, 10).**
- An assigned reviewer's first report on an open paper is accepted and stored, disk and memory
  permitting. After that the same text is confirmed again, and any other is refused.
- They can then comment. The rules only refuse a comment that's on a closed paper, or would be their
  1,001st on that paper or go over their allowance.
- An editor's comment on an open paper is stored as `editor`'s, unless editors have made 1,000 there.
  It counts towards no reviewer's limits.
- A reviewer only gets `OK` for a report or a comment once it's saved, and one that the store has
  confirmed is never refused.
- No change can replace a report, or alter or remove any message.

**Decisions (11, 13).**
- An open paper's decision is stored directly after the message that its editor named, if that's the
  latest, and otherwise gets `stale` or `ahead`. After that the same verdict and letter are confirmed
  again, and any other is refused.
- No change can add a message to a closed paper, assign anyone to it, take anyone off it or commit
  a report on it.
- No command of a reviewer's closes a paper, or stores a decision or a message by `editor`.

**Taking a reviewer off (14, 15).**
- Anyone who is on an open paper can be taken off it, and the rules refuse anyone else with `missing`,
  `unassigned` or `closed`, in that order. The check that the name is enrolled is only tested.
- A reviewer is only sent a message if they're on its paper when the server fetches it, and haven't
  been taken off since that connection began to follow the paper.
- No change adds a message under the pseudonym of a reviewer who is off its paper.
- Taking a reviewer off changes only their place on that paper, and nothing that a colleague can see.
  Their connections keep their position in every other paper.
- A reviewer who is put back has the same pseudonym and report.

**Pseudonyms (4, 5).**
- A pseudonym never changes, and no two reviewers of a paper share one, even if one of them is off it.
  Each reviewer's reports and comments are stored under theirs.
- A new one depends only on a random number that's drawn for that assignment, and on which ones are
  taken on that paper. The reviewer's name, the paper's id and their other papers have no part in it.
  That each free one of the first 1,024 is equally likely is only tested.

**Replays (6).**
- A paper's messages are numbered without gaps.
- A reviewer who is on a paper and has committed can follow from 0 or from any message that exists.
  Sending the report follows from 0, unless that connection already follows the paper. An editor only
  starts following by `FOLLOW`.
- Once the server starts sending a paper's messages, it sends all that were waiting, once and in order,
  unless the connection ends or its reviewer is taken off that paper. For a reviewer it then does so
  for every paper that they follow. That it does start for a reviewer, on a replay or a new message,
  is only tested.
- Before the server reads an editor's next command, or waits for one, it brings that connection up to
  date on every paper that it follows. If the connection has fallen so far behind that the store has
  forgotten what changed, it does so in batches, and each comes nearer to every paper that's left.
- Before each such wait, the server asks whether that connection may have news, and the answer is yes
  whenever a paper that it follows has a message that hasn't been sent. That the store's watch ends the
  wait on a yes, and asks again when a message is saved, is only tested.
- Those two proofs trust the store's history: when a paper is written on, the store's count of changes
  moves, and the paper is in its list of them unless it says that it has forgotten. That's only tested.
- A message is only skipped or repeated at the client's request: by `FOLLOW`, or by sending the report
  again after being put back on the paper.

**Secrets (7).**
- A reviewer's connection reads and writes only as the reviewer whose current secret it sent. That's
  looked up again for each command and each message.
- Enrolling can't take over an account, and a reset changes just that reviewer's secret. Each new
  secret is 16 random bytes, and is saved as a hash. That the hash is SHA-256 is only tested.
- An editor's session only starts once the library has accepted its secret as one of the editors'.

**Connections (8, 12).**
- A reviewer is only served after the library has given the connection one of that secret's 8 places,
  and one of those that reviewers share: all but 4 of the server's connections, and at least one.
  That it counts them rightly, and frees one however its connection ends, is only tested.

**Allowances (9).**
- Every change that adds a reviewer's comment adds its size in bytes to their total, and nothing else
  changes a total. No total goes over 4 MiB.

The compiler also checks that only the editor's module can enroll, reset, assign, unassign, read a
roster, list all papers, comment as `editor` or decide, and that only an editor's connection can fetch a
message without having reported. The code for a reviewer's connection can only list, write or fetch by
way of session.stet, which checks their secret. The store checks again, as it saves each change, that no
pseudonym, report, message or closed paper was altered.

## What's only tested

Besides the steps that are named above, these are tested and not proved:
- Reading, parsing and formatting, including that blank text is refused, and that a message's lines
  are the stored ones.
- That each command gets exactly one reply, in order.
- That an editor's `OK` means that the change was made and saved, as for `RESET` or `UNASSIGN`.
- The editor's other replies, including rosters and the list of open papers, and when a silent editor
  is dropped.
- That a refusal such as `closed` or `final` waits until the change that caused it is on disk.
- That a sign-in only gets `ERR quota` when its secret is current and its 8 places are taken.
- That a change which may have been saved gets `uncertain`, and not `try_later`.
- That replays and live messages arrive, including to slow clients, and that a reset closes a
  connection that's idle or partway through a command.
- That what was confirmed or shown survives crashes, power cuts and a failing disk.
- That a crowd gets nobody cut off (16), that editors can sign in when reviewers have taken all that
  they may (12), and that an editor's commands are no slower for following more papers.

`stet test` runs the tests in src/, most of them against the whole server on a simulated network, disk
and clock. src/model.tests compares it with a plain model. `stet test --scripts` also runs the built
server on real sockets, with these scripts from test/:

| Script | What it tests |
|-|-|
| largest_sizes.py | The quotas can be used in full, and the number of papers that's given for 128 MB fits. |
| replays.py | The longest discussion is replayed whole, after a crash and on a full server (3, 6). |
| races.py | Reports, comments, decisions and removals that race take effect in one order (6, 11, 14). |
| connection_limits.py | A secret has 8 connections, and there's room for editors (8, 12). |
| nobody_cut_off_*.py | Crowds of writers, slow readers and editors get nobody cut off at 128 MB (16). |
| speed_of_following.py | An editor follows 40,000 papers in seconds, and is no slower for it. |
| old_data.py | A folder that an early build wrote still works. |

The script in slow/ has the heaviest crowd, and is run by hand.

## The code

| In src/ | Its job |
|-|-|
| main.stet, talk.stet | They start the server, sign each connection in and limit reviewers' connections. |
| editor.stet, reviewer.stet | Each has one role's loop and commands. |
| requests.stet | It reads a command, with any report or letter, and sends the reply. |
| delivery.stet | It sends a connection its messages. |
| protocol.stet | It parses commands, and writes the server's lines. |
| session.stet, reviewer_feed.stet | They work out what a reviewer is told, and which messages they get. |
| editor_feed.stet, positions.stet | They work out which messages an editor gets. |
| papers.stet, papers/, accounts.stet | They hold the saved tables, and the rules for reading and changing them. |
| state.stet | It saves each change, and checks it first. |
| memory.stet | It decides all that's refused for lack of memory. |
| blindness.stet, papers/secrecy.stet | These never run. They prove that replies hide what they should, and that a reviewer can't act as an editor. |
