// Tries every order of visits, depth first, for the tight stages that annealing misses. On a small
// stage it finds a route or rules them all out, unless some plates last far longer than the rest.
//
// It starts with every plate fresh, which is as well off as she can be. If she comes back to a pole
// with no plate worse off than on an earlier visit, the stops in between can repeat forever.
import ./anneal { Route }
import ./stage { Stage }

pub type Outcome = found(Route) | impossible | gave_up

// The moment at which she lets go of a plate.
type Position {
  plate: Size,
  left: List<Int>,      // the frames that each plate can still wait
  untried: List<Size>,  // where she could go next, with the most urgent last
}

// Returns none if some plate is already out of reach.
fn position(stage: Stage, plate: Size, take left: List<Int>) -> Position? {
  var spares = List<(Int, Size)>()
  for other, frames in left {
    if other == plate { continue }
    spare = frames - stage.run(plate, other)
    if spare < 0 { return none }
    spares.push((spare, other))
  }

  spares.sort_by_int(((spare, _)) => -spare)
  Position { plate, left, untried: spares.map(((_, other)) => other) }
}

fn Position.after_spinning(self, stage: Stage, plate: Size) -> Position? {
  elapsed = stage.run(@plate, plate) + stage.plates[plate].spin
  var left = @left.map(frames => frames - elapsed)
  left[plate] = stage.plates[plate].lasts
  position(stage, plate, left)
}

fn is_no_worse(left: [Int], than: [Int]) -> Bool {
  every plate in 0..left.size { left[plate] >= than[plate] }
}

// `budget` limits the work, which is counted roughly in comparisons of two positions.
pub fn search(stage: Stage, budget: Int) -> Outcome {
  if stage.plates.size == 1 { return :found([0]) }

  start = position(stage, 0, stage.plates.map(plate => Int(plate.lasts))) else return :impossible
  var path: List<Position> = [start], work = 0

  // For each pole, the positions there from which every order has failed.
  var dead_ends = List.filled(stage.plates.size, List<List<Int>>())
  while not path.is_empty() {
    if work > budget { return :gave_up }

    edit here = path[path.size - 1]
    plate = here.untried.pop() else {
      edit known = dead_ends[here.plate]
      known.retain(left => not is_no_worse(here.left, left))
      known.push(here.left)
      path.truncate(path.size - 1)
      continue
    }

    work += stage.plates.size
    next = here.after_spinning(stage, plate) else continue
    work += dead_ends[plate].size + path.size
    if dead_ends[plate].any(left => is_no_worse(left, next.left)) { continue }

    earlier =
      path.find_last_where(seen => seen.plate == plate and is_no_worse(next.left, seen.left))
    if earlier is some(index) { return :found(path[index..].map(seen => seen.plate)) }
    path.push(next)
  }

  :impossible
}
