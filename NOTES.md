# Notes

## Open questions
- **Should editors have a quota of papers that they follow?** Without one, rules 6 and 16 clash, since
  their connections could use up any amount of memory. So as a last resort an editor's `FOLLOW` gets
  `ERR try_later`, as README.md says.
- **Should that refusal come sooner?** It comes at 75% of the memory limit, so that editors can still
  work on a folder that an earlier build filled that far. But above about 70%, rule 16 fails for the
  heaviest crowd, in which dozens of connections each have about 1,000 papers with long ids. Only
  such a folder, or editors following tens of thousands of papers on a full server, gets that high.
  A higher `STET_MEMORY` makes room for both.

## Rules that must always hold
1. Until my own report on a paper is safely stored, nothing that colleagues wrote about it reaches
   me: not live, not in a replay, and not through an error.
2. My report is final. Nobody can change it or remove it, and I can't commit a second one.
3. A report, comment or decision that the server confirmed, or showed to anyone, is never lost. One
   that it refused wasn't saved, unless the reply was `ERR uncertain`.
4. My pseudonym on a paper is mine alone, and stays the same across reconnections and restarts, and
   if I'm taken off the paper and put back.
5. Colleagues never see my name, and my pseudonym gives no clue to who I am on another paper.
6. When I ask for everything after a message, I get all of it, in order, with no gaps or repeats,
   unless I'm taken off the paper meanwhile.
7. Only my current secret can act as me, and only an editor can enroll, assign and unassign
   reviewers.
8. No secret of a reviewer ever has more than 8 connections signed in, and a connection that has
   ended never counts against it.
9. My comments never go over my allowance, and nothing that anyone else writes uses any of it.
10. While I'm within my limits, I'm never refused with `ERR quota`.
11. A decision is final. It comes directly after the message that its editor named, and nothing ever
    follows it, even when commands race.
12. Until my own report is stored, all that I can learn of an editor's comments and decision is that
    the paper is closed.
13. Nothing that a reviewer sends can appear as the editor's, or close a paper.
14. While I'm off a paper, nothing that's written on it since I left reaches me, and nothing that I
    send is added to it, even when commands race.
15. Taking me off one paper changes nothing on my others.
16. With at least 128 MB, once I'm signed in and keep to the limits, nothing that other clients send or
    leave unread gets me cut off, however full the server is. An editor's `RESET` of my secret is the
    one exception.
17. However many reviewers are signed in, there's room for an editor.

## Other rules
- Any text that isn't blank is a report. Judging its worth is the editor's job.
- Editors are trusted, and any editor can manage, read, join and decide any paper. Rules 1, 7, 12, 13
  and 14 don't hold against someone who has an editor's secret.
- A reviewer who is put back on a paper has the same report and the same count of comments there, and
  can read what was written while they were off. Being taken off gives back none of their allowance.
- Putting a reviewer back is refused like a new assignment: on a closed paper, or over either quota.
- Putting a reviewer back restarts none of their feeds, however soon it's done. Each connection has
  to send `FOLLOW`, or the report, again.
- A report counts as sent when its closing dot arrives, so it only matters whether its reviewer is on
  the paper then.
- A pseudonym is never given out twice on a paper. Once a paper has had 1,024 reviewers, new ones get
  a number too, as in `amber-heron-2`.
- Reports need no allowance, since an editor chooses who gets papers.
- An editor's `PAPERS` lists every open paper, however many there are, as they all stood at one moment.
- `ERR closed` comes after `bad`, `text`, `missing`, `unassigned` and `blind`, and before `quota`.
- A paper can be decided before anyone has reported, and any editor can repeat another's decision.
- A decision's `last` is read like the number in `FOLLOW`, so one over 2^56 gets `ERR bad`.
- An editor's line may have 1,024 bytes, unless it's a comment or part of a letter.
- A blind reviewer may notice from timing that the server is busy.
- A comment that's sent twice is posted twice.
- A reviewer who is assigned late is blind like any other, and gets the whole discussion on committing.
- The same pseudonym can turn up on two papers by chance, and says nothing about who has it there.
- Reviewers aren't told who else is assigned, who is connected, or when a message was written.
- Each connection follows its own papers, and a new one follows none.
- A connection keeps its place until the server sees it end. If the client vanishes without closing
  it, that takes a few minutes.
- A report or a letter counts as the same one only if every byte of its text matches. One that's cut
  off before its closing dot is discarded. While one is arriving, that connection's messages wait.
- A silent connection is dropped after a minute if it hasn't signed in, and after 30 minutes if it's
  partway through a command, or is an editor's that follows no paper. Otherwise it can wait for ever.
- Text can't hold Unicode's line separators or direction overrides. The three plain direction marks
  are allowed.
- Text is blank if it has only white space and characters that Unicode lists as invisible, such as
  a byte order mark or a zero-width space.
- Comments that were saved before there were allowances don't count towards one. They do count
  towards the 1,000 on their paper.
- Every other fault in a comment is reported before `ERR quota`. But one that's over the allowance
  isn't offered to the disk, so it gets `ERR quota` even when the disk or memory is full.
- Nothing is ever deleted. When the disk is full, changes get `ERR try_later`. When memory is, only
  those that add a reviewer, a new assignment or a message do, so `RESET` and `UNASSIGN` still work.
- When memory is very short, a report or a letter of over 16 KiB gets `ERR try_later` before it's
  checked, even if it's a repeat or has another fault. Only `too_long` comes first.
- For an editor's `FOLLOW`, `ERR try_later` comes after `bad` and `missing`, and before `ahead`. A paper
  that the connection already follows never gets it.
- The server sets no limit on the connections from one address.
