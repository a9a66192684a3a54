// The plan counts how often its bags list a piece. These turn that into facts about each bag.
part of workshop

proof fn bags_share_nothing(bags: [Bag]) {
  require every id: Int { bags.sum(bag => copies(bag.pieces, id)) <= 1 }
  claim every bag in bags { lists_each_once(bag) }
  claim every a in bags {
    every b in bags {
      a == b or every it in a.pieces { not holds(b, it.id) }
    }
  }

  prove every i, a in bags {
    every j, b in bags {
      every it in a.pieces {
        copies(a.pieces, it.id) <= 1 and (i == j or not holds(b, it.id))
      }
    }
  } by {
    two_bags_count(bags, i, j, it.id)
  }
}

proof fn two_bags_count(bags: [Bag], i: Int, j: Int, id: Int) {
  require 0 <= i < bags.size and 0 <= j < bags.size
  claim copies(bags[i].pieces, id) + (if i == j { 0 } else { copies(bags[j].pieces, id) })
    <= bags.sum(bag => copies(bag.pieces, id))
}
