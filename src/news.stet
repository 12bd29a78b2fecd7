// Tells an editor's connection which papers to look at. An editor may follow any number of them, so
// looking at them all after each command would take too long.
import ./cursors { shelf_count }
import ./feed { Feed }
import ./names { PaperId }
import ./papers { Papers }

const sweep_size = 200  // A list of all the papers may not fit in a connection's memory.

pub type News {
  mark: Int,                        // The store's mark at the last look.
  requested: Set<PaperId> = Set(),  // The papers that have had a FOLLOW since then.

  // If the store has forgotten what changed, all of the feed's shelves are swept, a few at a time.
  unswept: Size = 0,
  next_shelf: Size = 0,
}

pub fn News.new(papers: Papers) -> News { News { mark: papers.mark() } }

pub fn News.add(edit self, paper: PaperId) { @requested.add(paper) }

pub fn News.is_stale(self, papers: Papers) -> Bool { papers.mark() != @mark or @unswept > 0 }

// Returns papers that may be owed a message. Once this isn't stale, it has returned them all.
pub fn News.collect(edit self, papers: Papers, feed: Feed) -> Set<PaperId> {
  var due = replace(edit @requested, Set())
  is_complete = papers.each_written_since(@mark, paper => {
    if feed.is_following(paper) { due.add(paper) }
  })

  @mark = papers.mark()
  if not is_complete { @unswept = shelf_count }

  max_size = due.size + sweep_size
  while @unswept > 0 and due.size < max_size {
    due.extend(feed.papers_on_shelf(@next_shelf))
    @next_shelf = (@next_shelf + 1) % shelf_count
    @unswept -= 1
  }

  due
}
