stet 55 sha384:26ddffcae810c9e652173bd82c143449b901fbec22662ef3d37be99e9c436ea6b13803723d2f2c6d0cbd96cded67af8a

// All that this program may access. If its code needs more, stet check says what to add.
limits src/main.stet
  may listen on $--listen
  may read $BACKUP_SENT
  may edit $--data, data

  // Only editors may see who is behind a pseudonym, or decide who reviews what.
  only src/editor may use src/papers.Papers.roster, src/papers.Papers.assign
  only src/editor may use src/papers.Papers.each_open, src/papers.Papers.check_exists
  only src/editor may use src/papers.Papers.unassign
  only src/editor may use src/accounts.Accounts.enroll, src/accounts.Accounts.replace_secret

  // Only editors may read a paper without having reported, or know where something was written.
  only src/editor_feed may use src/papers.Papers.pass_for_editor, src/papers.Papers.latest
  only src/editor_feed may use src/papers.Papers.mark, src/papers.Papers.written_since
  only src/editor, src/delivery, src/requests may use src/editor_feed.stet

  // Only editors may write as one, or close a paper.
  only src/editor may use src/papers.Papers.add_editor_comment, src/papers.Papers.decide

  // What a reviewer reads or writes goes through the module that checks their secret.
  only src/session may use src/papers.Papers.commit_report, src/papers.Papers.add_comment
  only src/session may use src/papers.Papers.seats_of
  only src/session may use src/reviewer_feed.ReviewerFeed.start, src/reviewer_feed.ReviewerFeed.follow
  only src/session may use src/reviewer_feed.ReviewerFeed.backlog, src/reviewer_feed.ReviewerFeed.advance
  only src/session, src/reviewer_feed, src/editor, src/editor_feed, src/state may use src/papers.stet except src/papers.SeatIndexes.add_keys, src/papers.Papers.read
  only src/delivery may use src/papers.Papers.read
  nobody may use saved_state.Tx.skip_proof
