# Notes

## Open questions
- **Should connections that aren't signed in be limited too?** One that's refused still takes up room
  for up to 8 seconds if its client keeps sending. So a client that opens dozens a second, and writes
  to them all, gets others `BYE busy` for as long as it goes on. It needs no secret for that.
- **Should a reviewer with hundreds of papers be limited?** Reports have no allowance, so about 370
  of the largest fill 128 MB. Only an editor can give someone that many papers.

## Rules that must always hold
1. Until my own report on a paper is safely stored, nothing that colleagues wrote about it reaches
   me: not live, not in a replay, and not through an error.
2. My report is final. Nobody can change it or remove it, and I can't commit a second one.
3. A report or comment that the server confirmed, or showed to anyone, is never lost. One that it
   refused wasn't saved, unless the reply was `ERR uncertain`.
4. My pseudonym on a paper is mine alone, and stays the same across reconnections and restarts.
5. Colleagues never see my name, and my pseudonym gives no clue to who I am on another paper.
6. When I ask for everything after a message, I get all of it, in order, with no gaps or repeats.
7. Only my current secret can act as me, and only an editor can enroll and assign reviewers.
8. No secret of a reviewer ever has more than 8 connections signed in, and a connection that has
   ended never counts against it.
9. My comments never go over my allowance, and nothing that anyone else writes uses any of it.
10. While I'm within my limits, I'm never refused with `ERR quota`.

## Other rules
- Any text that isn't blank is a report. Judging its worth is the editor's job.
- Editors are trusted, and any editor can manage any paper. Rules 1 and 7 don't hold against someone
  who has an editor's secret.
- For now, editors don't read reports, and an assignment isn't taken back.
- A blind reviewer may notice from timing that the server is busy.
- A comment that's sent twice is posted twice.
- A reviewer who is assigned late is blind like any other, and gets the whole discussion on committing.
- The same pseudonym can turn up on two papers by chance, and says nothing about who has it there.
- Reviewers aren't told who else is assigned, who is connected, or when a message was written.
- Each of a reviewer's connections follows its own papers, and a new one follows none.
- A connection keeps its place until the server sees it end. If the client vanishes without closing
  it, that takes a few minutes.
- A report counts as the same one only if every byte of its text matches. One that's cut off before
  its closing dot is discarded. While a report is arriving, that connection's messages wait.
- A silent connection is dropped after a minute if it hasn't signed in, and after 30 minutes if it's
  an editor's, or is partway through a reviewer's command. Otherwise a reviewer can wait for ever.
- Text can't hold Unicode's line separators or direction overrides. The three plain direction marks
  are allowed.
- Text is blank if it has only white space and characters that Unicode lists as invisible, such as
  a byte order mark or a zero-width space.
- Comments that were saved before there were allowances don't count towards one. They do count
  towards the 1,000 on their paper.
- Every other fault in a comment is reported before `ERR quota`. But one that's over the allowance
  isn't offered to the disk, so it gets `ERR quota` even when the disk or memory is full.
- Nothing is ever deleted. When the disk or memory is full, changes get `ERR try_later`.
