// A slow, plain model for small sets, which lists every size order. It shares no logic with the
// code that it checks.
import ./knowledge { Knowledge }
import ./sizes { Answer, Clue, Count, Order, Pair }

pub type SmallCount = Int where 1 <= it <= 4

// Moves generated clues onto the pieces that a small set has.
pub fn within(count: Count, clues: [Clue]) -> List<Clue> {
  clues.map(clue => Clue { ..clue, lid: clue.lid % count, bowl: clue.bowl % count })
}

pub fn answer_in(order: Order, lid: Int, bowl: Int) -> Answer {
  gap = order.lids[lid] - order.bowls[bowl]
  if gap == 0 { :fits } else if gap > 0 { :overhangs } else { :falls_in }
}

fn permutations(count: Int) -> List<List<Int>> {
  if count == 0 { return [[]] }
  var all = List<List<Int>>()
  for shorter in permutations(count - 1) {
    for at in 0..count {
      var longer = copy shorter
      longer.insert(at, count - 1)
      all.push(longer)
    }
  }

  all
}

pub fn orders_giving(count: Count, clues: [Clue]) -> List<Order> {
  rankings = permutations(count)
  rankings
    .flat_map(lids => rankings.map(bowls => Order { lids, bowls }))
    .filter(order => clues.all(clue => answer_in(order, clue.lid, clue.bowl) == clue.answer))
}

// Reads clues such as "A<1 B=2 C>3", in which A falls in, B fits and C overhangs.
pub fn clues_of(text: Str) -> List<Clue> {
  text.words().list().map(word => Clue {
    lid: Int(word[0] - 'A'),
    bowl: (word[2..].to_int() else panic("a clue ends with its bowl")) - 1,
    answer: match word[1] {
      '<' => :falls_in
      '>' => :overhangs
      else => :fits
    },
  })
}

pub fn knowing(count: Count, clues: Str) -> Knowledge {
  var known = Knowledge(count)
  for clue in clues_of(clues) {
    known = known.after(clue) else panic("no order gives these clues")
  }

  known
}

// The pairs to which all of the orders give the same answer.
pub fn settled_in(count: Count, orders: [Order]) -> List<Pair> {
  var settled = List<Pair>()
  for lid in 0..count {
    for bowl in 0..count {
      first = answer_in(orders[0], lid, bowl)
      if orders.all(order => answer_in(order, lid, bowl) == first) {
        settled.push(Pair { lid, bowl })
      }
    }
  }

  settled
}
