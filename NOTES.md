# Notes

## Open questions
- **Should an editor be able to read the reports?** The spec only has editors assign reviewers, so
  there's no command for it. An editor sees who has committed, and nothing that they wrote.
- **Can an assignment be taken back?** The spec doesn't say, so it can't. An editor can only shut a
  reviewer out of all their papers, by replacing their secret.
- **What counts as a report?** Any text that isn't blank does. A reviewer can unlock a discussion
  with one word, but that word is then their final report, and their colleagues see it.
- **Can an editor also be a reviewer?** Editors are trusted: any editor can manage any paper, and
  sees the secrets that they issue. So one can get round rule 1 by enrolling a second name, or
  commit a report as someone else by replacing their secret.
- **May a blind reviewer notice that the server is busy?** A refused `COMMENT` waits for other
  people's saves, so its delay shows that someone is writing, though not what or on which paper.
- **Should a comment be safe to send again?** It has no id, so one that's repeated after a lost reply
  is posted twice, for good.

## Rules that must always hold
1. Until my own report on a paper is safely stored, nothing that colleagues wrote about it reaches
   me: not live, not in a replay, and not through an error.
2. My report is final. Nobody can change it or remove it, and I can't commit a second one.
3. A report or comment that the server confirmed, or showed to anyone, is never lost. One that it
   refused wasn't saved, unless the reply was `ERR uncertain`.
4. My pseudonym on a paper is mine alone, and stays the same across reconnections and restarts.
5. Colleagues never see my name, and my pseudonym gives no clue to who I am on another paper.
6. When I ask for everything after a message, I get all of it, in order, with no gaps or repeats.
7. Only my current secret can act as me, and only an editor can enroll and assign reviewers.
8. No secret of a reviewer ever has more than 8 connections signed in, and a connection that has
   ended never counts against it.
9. My comments never go over my allowance, and nothing that anyone else writes uses any of it.
10. While I'm within my limits, I'm never refused with `ERR quota`.

## Other rules
- A reviewer who is assigned late is blind like any other, and gets the whole discussion on committing.
- The same pseudonym can turn up on two papers by chance, and says nothing about who has it there.
- Reviewers aren't told who else is assigned, who is connected, or when a message was written.
- Each of a reviewer's connections follows its own papers, and a new one follows none.
- A connection keeps its place until the server sees it end. If the client vanishes without closing
  it, that takes a few minutes.
- A report counts as the same one only if every byte of its text matches. One that's cut off before
  its closing dot is discarded. While a report is arriving, that connection's messages wait.
- A silent connection is dropped after a minute if it hasn't signed in, and after 30 minutes if it's
  an editor's, or is partway through a reviewer's command. Otherwise a reviewer can wait for ever.
- Text can't hold Unicode's line separators or direction overrides. The three plain direction marks
  are allowed.
- Text is blank if it has only white space and characters that Unicode lists as invisible, such as
  a byte order mark or a zero-width space.
- Comments that were saved before there were allowances don't count towards one. They do count
  towards the 1,000 on their paper.
- Every other fault in a comment is reported before `ERR quota`. But one that's over the allowance
  isn't offered to the disk, so it gets `ERR quota` even when the disk or memory is full.
- Nothing is ever deleted. When the disk or memory is full, changes get `ERR try_later`.
