// Remembers what lies where in a column of loss, from one layer to the next.
//
// Like items are settled as one column, until a higher layer treats them differently. The column is
// then split, and each of its items takes its share of everything in it.
import ./money { Cents, scale_to_fit }

// A stretch of a column.
pub type Band { pub readonly bottom: Cents, pub readonly top: Cents }
  claim @bottom <= @top

pub fn Band.new(bottom: Cents, top: Cents) -> Band {
  proved require bottom <= top

  Band { bottom, top }
}

// A division is kept as it is, and as it would be if no starting point had ever moved.
pub type Version = now | unmoved

// What a band is. All but a payment begin at the foot of the column.
pub type Mark =
  | below_cover(Version, policy: Size)
  | paid(Version, policy: Size)
  | moved_onto(Version)
  | deductible_top

pub type Column = Map<Mark, Band>

pub spec fn fits(column: Map<Mark, Band>, loss: Int) -> Bool {
  every _, band in column { band.top <= loss }
}

// The size of the band that has this mark, or 0 if there's none.
pub fn size_of(mark: Mark, column: Column) -> Cents {
  claim every loss: Cents { not fits(column, loss) or result <= loss }
  claim never panics

  band = column.get(mark) else return 0
  band.top - band.bottom
}

// Splits a column into parts with these losses, in proportion. Each band keeps its size in all, and
// its place among the others, to the cent.
pub fn parts_of(column: Column, losses: [Cents]) -> List<Column> {
  proved require losses.sum() <= Int.max_value()
  claim result.size == losses.size and every at, part in result { fits(part, losses[at]) }
  claim never panics

  bands = column.values()
  heights = (bands.map(band => band.bottom) + bands.map(band => band.top)).sorted()
  in_parts = heights_in_parts(heights, losses)
  List.filled_by(losses.size, at => {
    var part = Column()
    for mark, band in column {
      // Without these steps, the proof needs the longer search, and doesn't always succeed.
      invariant fits(part, losses[at])

      prove in_parts[band.top][at] <= losses[at]
      part[mark] = Band(in_parts[band.bottom][at], in_parts[band.top][at])
    }

    part
  })
}

// For each of these heights in a column, where it comes in each of the column's parts.
fn heights_in_parts(heights: [Cents], losses: [Cents]) -> Map<Cents, List<Cents>> {
  proved require losses.sum() <= Int.max_value() and heights.is_sorted()
  claim every height in heights { result.has(height) }
  claim every height, parts in result {
    lie_under(parts, losses)
      and every other, others in result { other > height or lie_under(others, parts) }
  }

  claim never panics

  var found = Map<Cents, List<Cents>>()
  var parts: List<Cents> = List.filled(losses.size, 0), reached: Cents = 0
  for at, height in heights {
    invariant lie_under(parts, losses) and every later in heights[at..] { reached <= later }
    invariant every lower, own in found {
      lower <= reached
        and lie_under(own, parts)
        and every other, others in found { other > lower or lie_under(others, own) }
    }

    if found.has(height) { continue }

    _ = raise(edit parts, losses, losses, height - reached)
    reached = height
    found[height] = parts
  }

  found
}

spec fn lie_under(heights: [Int], tops: [Int]) -> Bool {
  heights.size == tops.size and every at, height in heights { height <= tops[at] }
}

// Raises the floors toward these heights in proportion, by up to `most` in all, and returns how
// much.
pub fn raise(edit floors: List<Cents>, heights: [Cents], losses: [Cents], most: Cents) -> Cents {
  proved require floors.size == losses.size and every at, floor in floors { floor <= losses[at] }
  proved require losses.sum() <= Int.max_value()
    and heights.size == losses.size
    and every at, height in heights { height <= losses[at] }
  claim floors.size == losses.size
    and every at, floor in floors { (old floors)[at] <= floor <= losses[at] }
  claim floors.sum() == (old floors).sum() + result and result <= most
  claim if heights == losses { result == min(most, losses.sum() - (old floors).sum()) }
  claim never panics

  gaps = List.filled_by(floors.size, at => Cents(max(heights[at] - floors[at], 0)))
  rises = scale_to_fit(gaps, most)
  prove if heights == losses { gaps.sum() == losses.sum() - floors.sum() }
  floors = List.filled_by(floors.size, at => Cents(floors[at] + rises[at]))
  rises.sum()
}
