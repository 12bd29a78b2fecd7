# Blind reviewer discussion relay

A TCP server where a manuscript's reviewers talk under pseudonyms. A reviewer sees nothing that
colleagues wrote about a paper until their own report on it is final and on disk.

## Running it

    stet build
    export EDITORS="eve:$(python3 -c 'import secrets; print(secrets.token_hex(16))')"
    echo "$EDITORS"
    tmp/main --listen 127.0.0.1:7000 --data data

`EDITORS` holds `name:secret` pairs, separated by commas. Everything is saved in the `--data` folder
and also kept in memory. Connections aren't encrypted, so use a TLS proxy or a tunnel to reach the
server from another machine.

Connect with any line client, such as `nc 127.0.0.1 7000`. Here `>` marks what you type, and your
secrets and pseudonyms will differ. An editor sets up a paper:

    > EDITOR 5f1c…
    OK
    > ENROLL ann
    OK 9b2e…
    > ASSIGN ms-101 ann
    OK amber-heron

The editor does the same for Bob, and passes each their secret. Bob has already reported when Ann
connects:

    > REVIEWER 9b2e…
    OK ann
    > FOLLOW ms-101 0
    ERR blind
    > REPORT ms-101
    > The method is sound.
    > Accept.
    > .
    OK 2
    MESSAGE ms-101 1 teal-wren report 1
    | The sample is too small.
    MESSAGE ms-101 2 amber-heron report 2
    | The method is sound.
    | Accept.
    > COMMENT ms-101 Which sample?
    OK 3
    MESSAGE ms-101 3 amber-heron comment 1
    | Which sample?

## The protocol

Lines are UTF-8, and end in LF or CR LF. The first is `EDITOR secret` or `REVIEWER secret`. Each
command gets `OK …` or `ERR word`, in order, and a change is on disk before its `OK`. `QUIT` ends a
session. Names and paper ids have 1 to 64 characters from `a-z 0-9 - _ . @`.

| Editor's command | Reply | |
|-|-|-|
| `ENROLL name` | `OK secret` | The secret is shown only this once. |
| `RESET name` | `OK secret` | Replaces a lost or leaked secret, and ends the sessions that used it. |
| `ASSIGN paper name` | `OK pseudonym` | A paper exists once it has a reviewer. It's safe to repeat. |
| `ROSTER paper` | `OK n` | Then n lines: `\| name pseudonym pending` or `… committed`. |

| Reviewer's command | Reply | |
|-|-|-|
| `PAPERS` | `OK n` | Then n lines: `\| paper pseudonym pending` or `… committed`. |
| `REPORT paper` | `OK number` | The report's lines follow, and a lone `.` commits it. A line that begins with two dots loses one. The connection then follows the paper from its start, if it wasn't following it. |
| `COMMENT paper text` | `OK number` | The text is the rest of the line. |
| `FOLLOW paper after` | `OK latest` | Sends every message numbered above `after`, and then live ones. Use 0 for all. |

A message is `MESSAGE paper number pseudonym report|comment n`, and then n lines that each begin with
a bar and a space. Each paper's messages are numbered from 1, and you get your own too. They can
arrive before or after any reply, but never inside one. After reconnecting, send `FOLLOW` for each
paper, with the number of the last message that arrived whole.

| `ERR` | Meaning |
|-|-|
| `unknown`, `denied`, `too_long` | Not a command of yours, a wrong secret, or over a size limit. The connection ends. |
| `bad`, `text` | A malformed argument, or text that's blank, isn't UTF-8 or has a control character other than a tab. |
| `exists`, `missing` | That reviewer is already enrolled, or isn't. |
| `unassigned`, `blind` | It isn't your paper, or you haven't committed your report on it. |
| `final`, `ahead` | You've committed a different report, or there's no such message yet. |
| `quota` | Over 100 reviewers on a paper, 1,000 papers for a reviewer, or 1,000 comments by one reviewer on one paper. |
| `try_later`, `uncertain` | The change wasn't saved, or may not have been. |

A report may have 256 KiB, and a comment 16 KiB. After `uncertain` or a lost reply, it's safe to send
the same report again. A comment would be posted twice, so look at the replay first.

A slow client delays nobody else and misses nothing, but one that reads nothing for a minute while
the server is sending is dropped. The server may also end a session with `BYE idle`, `BYE busy` or
`BYE shutdown`.

## What's proved

These rely on the library's store to keep rows, and to show only what it has synced.

- A session is only sent a message if what's on disk has both that message and its reviewer's own
  report on that paper. Until that report, the rules refuse to let them follow or comment, for a
  reason that depends only on their own assignment.
- An assigned reviewer's first report is accepted and stored as it was parsed, disk permitting. No
  change can replace it, or alter or remove any message.
- A pseudonym never changes, and no two reviewers of a paper share one. Each report and comment is
  stored under its author's.
- A paper's messages are numbered without gaps. Each one that a feed gives out is the one straight
  after the last, starting from the number that was asked for.
- A secret is only ever matched to the reviewer whose account has its hash.

The compiler also checks that only the editor's module can enroll, reset, assign or read a roster.

## What's only tested

- Parsing and formatting, signing in, and that each command acts as whoever signed in.
- That the other replies give away nothing that colleagues wrote.
- That waiting messages do get sent, live and in a replay, including to slow clients.
- That what was confirmed or shown survives crashes, power cuts and a failing disk.
- That pseudonyms are drawn at random, whoever they're for. Nothing hides a reviewer's style of
  writing, or when they post.

src/model.tests compares the whole server with a plain model, and test/run.py runs the built one with
100 clients and the largest messages.

## The code

talk.stet signs a connection in, and hands it to editor.stet or reviewer.stet, which use
protocol.stet for the lines. The rules are in papers.stet, accounts.stet and feed.stet, none of which
waits for anything. state.stet saves them, and checks every change.
