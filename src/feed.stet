// The papers that one connection follows, and how far it has got in each. A replay and a live
// message are the same thing here: the next one in the store. So there's no switch between them at
// which one could be lost, and a slow client needs no queue.
import ./messages { Message, Number }
import ./names { PaperId }
import ./papers { Papers, Reader }
import ./rejection { Rejection }

pub type Feed { last_sent: Map<PaperId, Size> = Map() }

pub fn Feed.new() -> Feed { Feed {} }

// The number of the last message that was sent, or none if the paper isn't being followed.
pub spec fn Feed.position(self, paper: PaperId) -> Size? { @last_sent.get(paper) }

// Whether the reader may see every paper that they follow. A reviewer's is only added once they've
// reported on it, and the store never takes a report back.
pub spec fn Feed.is_unlocked(self, papers: Papers, reader: Reader) -> Bool {
  every paper: PaperId {
    @position(paper) is none or papers.bars(paper, reader) is none
  }
}

pub fn Feed.is_empty(self) -> Bool { @last_sent.is_empty() }

pub fn Feed.is_following(self, paper: PaperId) -> Bool { @last_sent.has(paper) }

// Follows a paper from its first message, unless it's already followed. That unlocks nothing, since
// `backlog` and `advance` check for the reviewer's report each time.
pub fn Feed.start(edit self, paper: PaperId) {
  if not @is_following(paper) { @last_sent[paper] = 0 }
}

// Starts or restarts a paper's feed after the given message, and returns its latest number.
pub fn Feed.follow(edit self, papers: Papers, reader: Reader, paper: PaperId, after: Size) -> Size {
  // Before a reviewer commits, the error depends only on their own seat, whatever they ask for.
  claim if papers.bars(paper, reader) is some(reason) { fails e and e == reason }

  // Anyone else can ask for what follows any message that exists.
  claim if papers.bars(paper, reader) is none {
    if after > papers.latest(paper) {
      fails :ahead
    } else {
      succeeds and result == papers.latest(paper)
    }
  }

  claim if succeeds { @position(paper) == after } else { identical(self, old self) }
  claim every other: PaperId {
    other == paper or @position(other) == (old self).position(other)
  }

  latest = papers.latest_for(paper, reader)
  if after > latest { fail Rejection.ahead }
  @last_sent[paper] = after
  latest
}

// What `backlog` should return, in the order that the papers were first followed.
spec fn Feed.waiting(self, papers: Papers) -> List<(PaperId, Int)> {
  @last_sent.entry_list()
    .filter(entry => papers.latest(entry.key) > entry.value)
    .map(entry => (entry.key, papers.latest(entry.key) - entry.value))
}

// Returns each paper that has messages to send, and how many.
pub fn Feed.backlog(self, papers: Papers, reader: Reader) -> List<(PaperId, Int)> {
  claim if @is_unlocked(papers, reader) { succeeds and result == @waiting(papers) } else { fails }

  // It has all that's waiting and nothing else, and no paper twice.
  claim if succeeds {
    every paper, last_sent in @last_sent {
      if papers.latest(paper) > last_sent { result.has((paper, papers.latest(paper) - last_sent)) }
    }
  }

  claim if succeeds {
    every (paper, count) in result {
      count > 0 and @position(paper) == papers.latest(paper) - count
    }
  }

  claim if succeeds {
    every j in 0..result.size {
      every i in 0..j { result[i].0 != result[j].0 }
    }
  }

  var backlog = List<(PaperId, Int)>()
  for paper, last_sent in @last_sent {
    latest = papers.latest_for(paper, reader)
    if latest > last_sent { backlog.push((paper, latest - last_sent)) }
  }

  backlog
}

// Returns the next message of a paper that's in the backlog, and counts it as sent.
pub fn Feed.advance(
  edit self,
  papers: Papers,
  reader: Reader,
  paper: PaperId,
) -> (Number, Message) {
  require @is_following(paper)

  claim succeeds == (papers.bars(paper, reader) is none)

  // It's the stored message that comes straight after the last one, and no other paper's feed
  // moves.
  claim if succeeds {
    (old @last_sent).get(paper) == result.0 - 1
      and @last_sent.get(paper) == result.0
      and papers.stored(paper, result.0) == result.1
  }

  claim every other: PaperId {
    if other != paper { @last_sent.get(other) == (old @last_sent).get(other) }
  }

  number = @last_sent[paper] + 1
  message = papers.message_for(paper, reader, number)
  @last_sent[paper] = number
  (number, message)
}

// Only the papers that are followed have any part in the backlog.
pub proof fn Feed.waiting_is_local(self, here: Papers, there: Papers) {
  require every paper: PaperId {
    @position(paper) is none or here.latest(paper) == there.latest(paper)
  }

  claim @waiting(here) == @waiting(there)

  filter_same(
    @last_sent.entry_list(),
    entry => here.latest(entry.key) > entry.value,
    entry => there.latest(entry.key) > entry.value,
  )
}
