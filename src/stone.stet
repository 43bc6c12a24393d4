// Stone is a list with the weight of each size class, finest first. So `stone[..n].sum()` is what
// passes the nth sieve.

// The most that one bin can hold. The product of two such weights still fits in 64 bits.
pub const max_kg = 3_000_000_000

pub type Kg = Int where 0 <= it <= max_kg
pub type Percent = Int where 0 <= it <= 100

// Whether `after` weighs what `before` does, and at least as much of it passes each sieve.
pub spec fn is_same_or_finer(after: [Kg], before: [Kg]) -> Bool {
  after.size == before.size
    and after.sum() == before.sum()
    and every n in 0..=before.size { after[..n].sum() >= before[..n].sum() }
}

// Whether `parts` gives a mixture of `class_count` size classes.
pub spec fn is_grading(parts: [Kg], class_count: Int) -> Bool {
  parts.size == class_count and 1 <= parts.sum() <= max_kg
}

// Whether `part` can be taken out of `whole`.
pub spec fn is_part_of(part: [Kg], whole: [Kg]) -> Bool {
  part.size == whole.size and every class in 0..whole.size { part[class] <= whole[class] }
}

pub proof fn part_weighs_less(part: [Kg], whole: [Kg]) {
  require is_part_of(part, whole)

  claim part.sum() <= whole.sum()
}

// Whether what passes each sieve in `share` is within half a kilogram of the proportions in
// `whole`.
pub spec fn is_fair_share(share: [Kg], whole: [Kg]) -> Bool {
  share.size == whole.size and every n in 0..=whole.size {
    2 * (share[..n].sum() * whole.sum() - share.sum() * whole[..n].sum()).abs() <= whole.sum()
  }
}

// Adds up some stone that's known to fit in a bin.
pub fn weight_of(stone: [Kg]) -> Kg {
  proved require stone.sum() <= max_kg

  claim result == stone.sum()

  var total = 0
  for kg in stone { total += kg }

  total
}

// Divides `kg` among the size classes in proportion to `parts`. What's left over from rounding one
// class is carried to the next, so none is lost.
pub fn share_out(kg: Kg, parts: [Kg]) -> List<Kg> {
  require 1 <= parts.sum() <= max_kg

  claim result.size == parts.size and result.sum() == kg
  claim if kg <= parts.sum() { is_part_of(result, parts) }
  claim every class, part in parts {
    if part == 0 { result[class] == 0 }
  }

  claim is_fair_share(result, parts)

  whole = parts.sum()
  var shares = List<Kg>(), carry = whole / 2
  shares.reserve(parts.size)
  for class, part in parts {
    invariant shares.size == class and 0 <= carry < whole
    invariant shares.sum() * whole + carry == kg * parts[..class].sum() + whole / 2
    invariant every n in 0..=class {
      2 * (shares[..n].sum() * whole - kg * parts[..n].sum()).abs() <= whole
    }

    due = kg * part + carry
    shares.push(due / whole)
    carry = due % whole
  }

  shares
}

// Returns `kg` of some well-mixed stone.
pub fn scoop(stone: [Kg], kg: Kg) -> List<Kg> {
  require kg <= stone.sum() <= max_kg

  claim is_part_of(result, stone) and result.sum() == kg
  claim is_fair_share(result, stone)

  if kg == 0 { no_stone(stone.size) } else { share_out(kg, stone) }
}

// Returns both lots of stone together.
pub fn mixed(a: [Kg], b: [Kg]) -> List<Kg> {
  require a.size == b.size
  proved require a.sum() + b.sum() <= max_kg

  claim result.size == a.size and result.sum() == a.sum() + b.sum()
  claim every class in 0..a.size { result[class] == a[class] + b[class] }
  claim every n in 0..=a.size { result[..n].sum() == a[..n].sum() + b[..n].sum() }

  List.filled_by(a.size, class => a[class] + b[class])
}

// Returns what's left when `part` is taken out of `whole`.
pub fn left_after(whole: [Kg], part: [Kg]) -> List<Kg> {
  proved require is_part_of(part, whole)

  claim result.size == whole.size and result.sum() == whole.sum() - part.sum()
  claim every class in 0..whole.size { result[class] == whole[class] - part[class] }
  claim every n in 0..=whole.size { result[..n].sum() == whole[..n].sum() - part[..n].sum() }

  List.filled_by(whole.size, class => whole[class] - part[class])
}

pub fn no_stone(class_count: Size) -> List<Kg> {
  claim result.size == class_count and result.sum() == 0
  claim every kg in result { kg == 0 }

  List.filled(class_count, 0)
}
