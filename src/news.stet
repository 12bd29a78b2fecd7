// Tells an editor's connection which papers to look at. An editor may follow any number of them, so
// looking at them all after each command would take too long.
import ./feed { Feed, Scope }
import ./names { PaperId }
import ./papers { Papers }

pub type News {
  mark: Int,                        // The store's mark at the last look.
  requested: Set<PaperId> = Set(),  // The papers that have had a FOLLOW since then.
}

pub fn News.new(papers: Papers) -> News { News { mark: papers.mark() } }

pub fn News.add(edit self, paper: PaperId) { @requested.add(paper) }

pub fn News.is_stale(self, papers: Papers) -> Bool { papers.mark() != @mark }

// Returns those of the feed's papers that may have come to be owed a message since the last call.
pub fn News.collect(edit self, papers: Papers, feed: Feed) -> Scope {
  var due = replace(edit @requested, Set())
  is_complete = papers.each_written_since(@mark, paper => {
    if feed.is_following(paper) { due.add(paper) }
  })

  @mark = papers.mark()
  if is_complete { :only(due) } else { :all }
}
