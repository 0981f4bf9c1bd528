// The riders in order of their overall times.
import ./roster { entrants }

pub type Standings {
  // In milliseconds, by id.
  pub readonly times: List<Int>,
  // The ids, the leader first.
  pub readonly order: List<Size>,
}
  claim @times.size == entrants.size and @order.size == entrants.size

  // Everyone is listed once, and nobody is ahead of a rider who has taken less time.
  claim every id in 0..entrants.size { @order.has(id) }
  claim every id in @order { id < entrants.size }
  claim every later, id in @order {
    every earlier in 0..later {
      @order[earlier] != id and @times[@order[earlier]] <= @times[id]
    }
  }

// Both lists are by id. A tie goes to the rider who has the lower of the `places`.
pub fn Standings.new(times: [Int], places: [Size]) -> Standings {
  proved require times.size == entrants.size and places.size == entrants.size
  claim result.times == times
  claim every later, id in result.order {
    every ahead in result.order[..later] {
      if times[ahead] == times[id] { places[ahead] <= places[id] }
    }
  }

  ids = List.filled_by(entrants.size, id => Size(id))
  Standings { times, order: ids.sorted_by(id => (times[id], places[id])) }
}

pub fn Standings.leader(self) -> Size { @order[0] }

// Counting from 1.
pub fn Standings.place(self, id: Size) -> Size {
  (@order.find(id) else panic("everyone is in the standings")) + 1
}

// The milliseconds by which a rider trails the leader.
pub fn Standings.gap(self, id: Size) -> Int { @times[id] - @times[@leader()] }
