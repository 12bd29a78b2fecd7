# Notes

## Open questions
- **Should an editor be able to read the reports?** The spec only has editors assign reviewers, so
  there's no command for it. An editor sees who has committed, and nothing that they wrote.
- **Can an assignment be taken back?** The spec doesn't say, so it can't. An editor can only shut a
  reviewer out of all their papers, by replacing their secret.
- **What counts as a report?** Any text that isn't blank does. A reviewer can unlock a discussion
  with one word, but that word is then their final report, and their colleagues see it.

## Rules that must always hold
1. Until my own report on a paper is safely stored, nothing that colleagues wrote about it reaches
   me: not live, not in a replay, and not through an error.
2. My report is final. Nobody can change it or remove it, and I can't commit a second one.
3. A report or comment that the server confirmed, or showed to anyone, is never lost.
4. My pseudonym on a paper is mine alone, and stays the same across reconnections and restarts.
5. Colleagues never see my name, and my pseudonym gives no clue to who I am on another paper.
6. When I ask for everything after a message, I get all of it, in order, with no gaps or repeats.
7. Only my current secret can act as me, and only an editor can enroll and assign reviewers.
