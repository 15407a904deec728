// What a board does to marbles. Marbles are a list of weights, with one for each lane. A jam is the
// seesaw that's stuck, if any, and it lets both of its marbles go straight on.
import ./board { Board, Seesaw }

part proofs/marbles

pub spec fn in_order(marbles: [Int]) -> Bool {
  every lane in 1..marbles.size { marbles[lane - 1] <= marbles[lane] }
}

// A seesaw sends the heavier of its two marbles to the right.
pub spec fn weighed(seesaw: Seesaw, marbles: [Int]) -> [Int] {
  (left, right) = (seesaw.left, seesaw.right)
  if right >= marbles.size { return marbles }
  range_list(0, marbles.size).map(lane => {
    if lane == left { return min(marbles[left], marbles[right]) }
    if lane == right { return max(marbles[left], marbles[right]) }
    marbles[lane]
  })
}

// How the marbles come out after meeting these seesaws in turn.
pub spec fn rolled(seesaws: [Seesaw], jam: Seesaw?, marbles: [Int]) -> [Int] {
  claim result.size == marbles.size

  last = seesaws.last() else return marbles
  above = rolled(seesaws[..seesaws.size - 1], jam, marbles)
  if jam == last { above } else { weighed(last, above) }
}

pub fn roll(seesaws: [Seesaw], jam: Seesaw?, marbles: [Int]) -> List<Int> {
  require every seesaw in seesaws { seesaw.right < marbles.size }
  claim result == rolled(seesaws, jam, marbles)

  // No marble is lost or doubled.
  claim is_permutation(result, marbles)

  var lanes: List<Int> = marbles
  for seesaw in seesaws {
    if jam != seesaw and lanes[seesaw.left] > lanes[seesaw.right] {
      lanes.swap(seesaw.left, seesaw.right)
    }
  }

  lanes
}

pub fn is_sorted(marbles: [Int]) -> Bool {
  claim result == in_order(marbles)

  for lane in 1..marbles.size {
    if marbles[lane - 1] > marbles[lane] { return false }
  }

  true
}
