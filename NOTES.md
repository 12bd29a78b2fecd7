# Notes

## Rules that must always hold
Editors are trusted, so rules 1, 7, 13 and 14 don't hold against someone who has an editor's secret.

1. Until my own report on a paper is safely stored, nothing that colleagues or editors wrote about it
   reaches me: not live, not in a replay, and not through an error. All that I can learn of a decision
   is that the paper is closed.
2. My report is final. Nobody can change it or remove it, and I can't commit a second one.
3. A report, comment or decision that the server confirmed, or showed to anyone, is never lost. One
   that it refused wasn't saved, unless the reply was `ERR uncertain`.
4. My pseudonym on a paper is mine alone, and stays the same across reconnections and restarts, and
   if I'm taken off the paper and put back.
5. Colleagues never see my name, and my pseudonym gives no clue to who I am on another paper.
6. When I ask for everything after a message, I get all of it, in order, with no gaps or repeats,
   unless I'm taken off the paper meanwhile.
7. Only my current secret can act as me, and only an editor can enroll, assign and unassign
   reviewers.
8. No secret of a reviewer ever has more than 8 connections signed in, and a connection that has
   ended never counts against it.
9. My comments never go over my allowance, and nothing that anyone else writes uses any of it.
10. While I'm within my limits, I'm never refused with `ERR quota`.
11. A decision is final. It comes directly after the message that its editor named, and nothing ever
    follows it, even when commands race.
12. However many reviewers are signed in, there's room for an editor.
13. Nothing that a reviewer sends can appear as the editor's, or close a paper.
14. While I'm off a paper, nothing that's written on it since I left reaches me, and nothing that I
    send is added to it, even when commands race.
15. Taking me off one paper changes nothing on my others.
16. With at least 128 MB, once I'm signed in and keep to the limits, nothing that other clients send or
    leave unread gets me cut off, even when the server is full. An editor's `RESET` of my secret is an
    exception. There's also one known limit: once saved data and the papers that editors follow take
    more than about 70% of the memory limit, the heaviest crowd can get someone cut off.

## Other rules
**Papers and reviewers**
- Any editor can manage, read, join and decide any paper, even before anyone has reported on it, and
  can repeat another editor's decision.
- Being taken off a paper gives back none of a reviewer's allowance, or of their 1,000 comments there.
  Putting them back is refused like a new assignment: on a closed paper, or over either quota.
- Once a paper has had 1,024 reviewers, new pseudonyms get a number too, as in `amber-heron-2`. The
  same pseudonym can turn up on two papers by chance.
- Reviewers aren't told who else is assigned, who is connected, or when a message was written, though
  even a blind one may notice from timing that the server is busy.
- An editor's `PAPERS` lists every open paper, however many there are, as they all stood at one moment.
- Comments that were saved before there were allowances don't count towards one. They do count
  towards the 1,000 on their paper.

**Text**
- Text is blank if it has only white space and characters that Unicode lists as invisible, such as
  a byte order mark or a zero-width space. It can't hold Unicode's line separators or direction
  overrides, but the three plain direction marks are allowed. Any other valid text will do as a report.
- A report or a letter counts as sent when its closing dot arrives, so it only matters whether its
  reviewer is on the paper then, and one that's cut off earlier is discarded. Until the dot, that
  connection's messages wait.
- A report or a letter counts as the same one only if every byte of its text matches.
- An editor's line may have 1,024 bytes, unless it's a comment or part of a letter.
- A message's number over 2^56, in `FOLLOW` or `DECIDE`, gets `ERR bad`.

**Which refusal comes first**
- `ERR closed` comes after `bad`, `text`, `missing`, `unassigned` and `blind`. A comment's `ERR quota`
  comes after all of those, but before `try_later`, even when the disk or memory is full.
- When memory is full, only a change that adds a reviewer, a new assignment or a message gets
  `ERR try_later`, so `RESET` and `UNASSIGN` still work. When it's very short, a report or a letter of
  over 16 KiB gets that before it's checked, even if it's a repeat or has any fault but `too_long`.
- For an editor's `FOLLOW`, `ERR try_later` comes after `bad` and `missing`, and before `ahead`. A paper
  that the connection already follows never gets it.

**Connections**
- Each connection follows its own papers, and a new one follows none. Taking a reviewer off a paper
  stops all of theirs from following it, however soon they're put back.
- A connection keeps its place until the server sees it end. If the client vanishes without closing
  it, that takes a few minutes.
- A silent connection is dropped after a minute if it hasn't signed in, and after 30 minutes if it's
  partway through a command, or is an editor's that follows no paper. Otherwise it can wait for ever.
- The server sets no limit on the connections from one address.
