// Types text on one layout in the cheapest way, and keeps count of the moves that it makes.
import ./coverage { Alphabet }
import ./effort { Figure, Tally }
import ./moves { Move, Pair, Setup, pairs_in }
import ./route { Leg }

// The steps between a pair's endings, and how often each (from, to) of them has been chosen.
data Link { pair: Pair, leg: Frozen<Leg>, uses: Map<(Size, Size), Int> = Map() }

spec fn Link.amount(self, setup: Setup, figure: Figure) -> Int {
  @uses.entry_list().sum(used => {
    setup.amount(Move { pair: @pair, from: used.key.0, to: used.key.1 }, figure) * used.value
  })
}

pub type Typist {
  pub readonly setup: Setup,
  links: List<Link> = [],
  link_ids: Map<Pair, Size> = Map(),
  // Every move so far, in order. Only proofs keep this.
  pub readonly made: ProofOnly<List<Move>> = proof_only([]),
}
  // No layer key or shift has gone down for a stroke that didn't need it.
  claim every move in @made { @setup.presses_only_as_needed(move) }
  // The strokes that are counted for each move type its character, and leave nothing waiting.
  claim every move in @made { @setup.counts_cheapest_strokes(move) }
  // Each pair has one link, whose steps are the real ones.
  claim every pair, id in @link_ids { id < @links.size and @links[id].pair == pair }
  claim every id, link in @links { @link_ids.get(link.pair) == id }
  claim every link in @links { @setup.is_leg_for(link.pair, link.leg) }
  // The links have counted each move exactly once.
  claim every figure: Figure {
    @links.sum(link => link.amount(@setup, figure)) == @setup.total(@made, figure)
  }
  // Each move was counted by its own pair's link.
  claim every move in @made { @link_ids.has(move.pair) }
  claim every link in @links {
    every figure: Figure {
      link.amount(@setup, figure) == @setup.total_for(link.pair, @made, figure)
    }
  }
  claim @setup.total(@made, :characters) == @made.count(move => move.pair.second is not none)

// The moves so far are the cheapest way to type their characters, and stop at a lone ending.
pub spec fn Typist.has_typed_cheaply(self) -> Bool {
  @setup.is_cheapest(@made) and (@made.is_empty() or @made[@made.size - 1].to == 0)
}

pub fn Typist.new(take setup: Setup) -> Typist {
  claim identical(result.setup, setup) and result.made.is_empty() and result.has_typed_cheaply()

  Typist { setup }
}

pub fn Typist.alphabet(self) -> Alphabet {
  claim every character: Char { result.has(character) == @setup.endings.has(character) }

  Set.of(@setup.endings.keys())
}

pub spec fn Typist.pairs(self) -> [Pair] { @made.map(move => move.pair) }

// The hands start and finish at home.
pub fn Typist.type_passage(edit self, passage: [Char]) {
  require passage.all(character => @setup.endings.has(character))
  proved require @has_typed_cheaply()
  claim identical(@setup, old @setup)

  // There's one move to each character, in order, and one more to go home.
  claim @pairs() == (old self).pairs() + pairs_in(passage)
  claim @has_typed_cheaply()

  var previous: Char? = none, undecided = List<Size>()
  for at, character in passage {
    invariant previous == if at == 0 { none } else { passage[at - 1] }

    // Each pair so far has been typed, or is waiting for its strokes to be chosen.
    invariant @pairs() + @pairs_of(undecided) == (old self).pairs() + pairs_in(passage)[..at]

    prove pairs_in(passage)[..at + 1]
      == pairs_in(passage)[..at] + [Pair { first: previous, second: character }]
    @advance(Pair { first: previous, second: character }, edit undecided)
    previous = character
  }

  prove pairs_in(passage)
    == pairs_in(passage)[..passage.size] + [Pair { first: previous, second: none }]
  @advance(Pair { first: previous, second: none }, edit undecided)
}

spec fn Typist.pairs_of(self, ids: [Size]) -> [Pair] {
  require every id in ids { id < @links.size }

  ids.map(id => @links[id].pair)
}

// The undecided links exist, and start from a single ending.
spec fn Typist.can_wait(self, undecided: [Size], latest: Char?) -> Bool {
  (every id in undecided { id < @links.size })
    and @setup.choices(if undecided.is_empty() { latest } else { @links[undecided[0]].pair.first })
      == 1
}

// Every route passes through a character that has just one ending, so nothing after it can change
// the choices before it. Settling them there keeps most searches short.
fn Typist.advance(edit self, pair: Pair, edit undecided: List<Size>) {
  proved require @can_wait(undecided, pair.first) and @has_typed_cheaply()
  claim identical(@setup, old @setup) and @can_wait(undecided, pair.second) and @has_typed_cheaply()
  claim @pairs() + @pairs_of(undecided)
    == (old self).pairs() + (old self).pairs_of(old undecided) + [pair]
  claim if pair.second is none { undecided.is_empty() }

  id = @link_id(pair)
  undecided.push(id)
  if @links[id].leg.steps.size == 1 {
    @settle(undecided)
    undecided.clear()
  }
}

fn Typist.settle(edit self, ids: [Size]) {
  proved require ids.size > 0 and every id in ids { id < @links.size }
  proved require @links[ids[0]].leg.from_count == 1
    and @links[ids[ids.size - 1]].leg.steps.size == 1
  proved require @has_typed_cheaply()
  claim identical(@setup, old @setup) and @has_typed_cheaply()
  claim @pairs() == (old self).pairs() + (old self).pairs_of(ids)

  legs = ids.map(id => @links[id].leg)
  choices = route.cheapest(legs)
  spec chosen = moves.along(@pairs_of(ids), choices)
  proof moves.cheapest_route_is_cheapest_way(@setup, @pairs_of(ids), legs, choices)
  proof moves.cheapest_joined(@setup, @made, chosen)
  for at, id in ids {
    invariant @made == old @made + chosen[..at]

    @count_use(id, choices[at], choices[at + 1])
  }
}

fn Typist.count_use(edit self, id: Size, from: Size, to: Size) {
  proved require id < @links.size
    and from < @links[id].leg.from_count
    and to < @links[id].leg.steps.size
    and @links[id].leg.steps[to][from] is not none
  claim identical(@setup, old @setup) and @has_links_of(old self)
  claim @made == old @made + [Move { pair: (old @links)[id].pair, from, to }]

  @links[id].uses.get_or_insert((from, to), 0) += 1
  @made = proof_only(@made + [Move { pair: @links[id].pair, from, to }])
}

spec fn Typist.has_links_of(self, earlier: Typist) -> Bool {
  earlier.links.size <= @links.size
    and every id, link in earlier.links { @links[id].pair == link.pair }
}

// A pair's steps are worked out the first time that it's met.
fn Typist.link_id(edit self, pair: Pair) -> Size {
  claim result < @links.size and @links[result].pair == pair
  claim identical(@setup, old @setup) and @has_links_of(old self) and @made == old @made

  if @link_ids.get(pair) is some(id) { return id }
  id = @links.size
  @links.push(Link { pair, leg: Frozen.of(@setup.leg(pair)) })
  @link_ids[pair] = id
  id
}

// The work so far, divided among the pairs that caused it.
pub fn Typist.work_by_pair(self) -> Map<Pair, Tally> {
  claim every figure: Figure {
    result.values().sum(work => work.amount(figure)) == @setup.total(@made, figure)
  }

  claim every pair, work in result {
    every figure: Figure { work.amount(figure) == @setup.total_for(pair, @made, figure) }
  }

  var found = Map<Pair, Tally>()
  for at, link in @links {
    invariant every pair, _ in found { @link_ids.get(pair) is some(id) and id < at }
    invariant every figure: Figure {
      found.values().sum(work => work.amount(figure))
        == @links[..at].sum(each => each.amount(@setup, figure))
    }

    found[link.pair] = link.work(@setup)
  }

  found
}

fn Link.work(self, setup: Setup) -> Tally {
  claim every figure: Figure { result.amount(figure) == @amount(setup, figure) }

  var work = Tally {}
  for (from, to), times in @uses { work.add(setup.work(Move { pair: @pair, from, to }), times) }
  work
}

pub fn Typist.total_work(self) -> Tally {
  claim every figure: Figure { result.amount(figure) == @setup.total(@made, figure) }
  claim result.amount(:characters) == @pairs().count(pair => pair.second is not none)

  parts = @work_by_pair().values()
  var total = Tally {}
  for at, work in parts {
    invariant every figure: Figure {
      total.amount(figure) == parts[..at].sum(each => each.amount(figure))
    }

    total.add(work, 1)
  }

  total
}
