// Types text on one layout in the cheapest way, and keeps count of the moves that it makes.
import ./coverage { Alphabet }
import ./effort { Tally }
import ./moves { Move, Pair, Setup }
import ./route { Leg }

// The costs between a pair's strokes, and how often each (from, to) of them has been chosen.
data Link { pair: Pair, leg: Frozen<Leg>, uses: Map<(Size, Size), Int> = Map() }

pub type Typist { setup: Setup, links: List<Link> = [], link_ids: Map<Pair, Size> = Map() }

pub fn Typist.new(take setup: Setup) -> Typist { Typist { setup } }

pub fn Typist.alphabet(self) -> Alphabet { Set.of(@setup.repertoire.keys()) }

// The hands start and finish at home.
pub fn Typist.type_passage(edit self, passage: [Char]) {
  require passage.all(character => @setup.repertoire.has(character))

  var previous: Char? = none, undecided = List<Size>()
  for character in passage {
    @advance(Pair { first: previous, second: character }, edit undecided)
    previous = character
  }

  @advance(Pair { first: previous, second: none }, edit undecided)
}

// Every route passes through a character that has just one stroke, so nothing after it can change
// the choices before it. Settling them there keeps a very long line from filling memory.
fn Typist.advance(edit self, pair: Pair, edit undecided: List<Size>) {
  id = @link_id(pair)
  undecided.push(id)
  if @links[id].leg.costs.size == 1 {
    @settle(undecided)
    undecided.clear()
  }
}

fn Typist.settle(edit self, ids: [Size]) {
  choices = route.cheapest(ids.map(id => @links[id].leg))
  for at, id in ids { @links[id].uses.increment((choices[at], choices[at + 1])) }
}

// A pair's costs are worked out the first time that it's met.
fn Typist.link_id(edit self, pair: Pair) -> Size {
  if @link_ids.get(pair) is some(id) { return id }
  id = @links.size
  @links.push(Link { pair, leg: Frozen.of(@setup.leg(pair)) })
  @link_ids[pair] = id
  id
}

// The work so far, divided among the pairs that caused it.
pub fn Typist.work_by_pair(self) -> Map<Pair, Tally> {
  Map.of(@links, link => {
    var work = Tally {}
    for (from, to), times in link.uses {
      work.add(@setup.work(Move { pair: link.pair, from, to }), times)
    }

    (link.pair, work)
  })
}

pub fn Typist.total_work(self) -> Tally {
  var total = Tally {}
  for _, work in @work_by_pair() { total.add(work, 1) }
  total
}
