// Pseudonyms, such as amber-heron. Nothing here is told who a pseudonym is for, so it can't give a
// clue to that. It's tempting to avoid those that the reviewer has on other papers, but a reader
// would then know that two matching pseudonyms are different people.

pub type Pseudonym = Text

// Every editor writes under this one, and no reviewer is given it.
pub const editor: Pseudonym = "editor"

const colors = """
  amber azure beige bronze cobalt copper coral cream crimson cyan ebony emerald golden gray green
  hazel indigo ivory jade lilac maroon mauve ochre olive pearl plum russet scarlet silver slate
  teal violet
  """

const birds = """
  auk avocet bunting crane curlew dove dunlin eagle egret falcon finch gannet grebe heron ibis jay
  kestrel lark linnet magpie oriole osprey owl pelican petrel plover puffin raven robin swift tern
  wren
  """

type ForReviewer = Pseudonym where it != editor

const all: List<ForReviewer> =
  colors.words().list().flat_map(color => birds.words().map(bird => "{color}-{bird}"))

// The chance that goes into one pick. Its range is so wide that no pseudonym is favored.
pub fn new_roll() -> Size {
  claim Random.below(1 << 48) returned result

  Random.below(1 << 48)
}

pub fn pick(taken: [Pseudonym], roll: Size) -> Pseudonym {
  claim not taken.has(result) and result != "editor"

  used = Set.of(taken)
  free = all.filter(pseudonym => not used.has(pseudonym))
  if not free.is_empty() { return free[roll % free.size] }

  // Reviewers keep their pseudonyms when they're taken off, so a paper can use up any fixed list.
  base = all[roll % all.size]
  numbered(base, first_free_number(used, base))
}

fn numbered(base: Str, number: Int) -> ForReviewer { "{base}-{number}" }

fn first_free_number(used: Set<Pseudonym>, base: Str) -> Int {
  claim result >= 2 and not used.has(numbered(base, result))
  claim every number in 2..result { used.has(numbered(base, number)) }

  var number = 2
  while used.has(numbered(base, number)) { number += 1 }
  number
}

// It only matters which pseudonyms are taken. Their order could give away whose they are.
pub proof fn pick_ignores_order(one: [Pseudonym], other: [Pseudonym], roll: Size) {
  require every pseudonym: Pseudonym { one.has(pseudonym) == other.has(pseudonym) }
  claim pick(one, roll) == pick(other, roll)

  (here, there) = (Set.of(one), Set.of(other))
  filter_same(all, pseudonym => not here.has(pseudonym), pseudonym => not there.has(pseudonym))
}
