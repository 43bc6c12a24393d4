import ./problem { Fault }
import ./stone { Kg, is_grading, max_kg }

// The openings of the test sieves, in microns, finest first. Each has a size class: the stone that
// passes it, and not the sieve before.
pub type Sieves { pub readonly microns: List<Int> }
  claim every at in 1..@microns.size { @microns[at - 1] < @microns[at] }

pub fn Sieves.new(microns: [Int]) -> Sieves fails Fault {
  if microns.is_empty() or microns[0] <= 0 { fail :bad_sieves }
  for at in 1..microns.size {
    if microns[at] <= microns[at - 1] { fail :bad_sieves }
  }

  Sieves { microns }
}

pub fn Sieves.class_count(self) -> Size { @microns.size }

// Returns how many classes have only stone that's no larger than `size`.
pub fn Sieves.classes_within(self, size: Int) -> Size { @microns.count(sieve => sieve <= size) }

// Returns how many classes pass `sieve`. Any other opening would split a class, and nothing says
// how, so it's refused.
pub fn Sieves.classes_passing(self, sieve: Int) -> Size fails Fault {
  1 + (@microns.find(sieve) else fail :unknown_sieve)
}

// Returns none unless there's a weight for each class, and they total at most `most`.
pub fn Sieves.stone_of(self, weights: [Int], most: Kg) -> List<Kg>? {
  claim if result is some(stone) { stone.size == @microns.size and stone.sum() <= most }

  if weights.size != @class_count() { return none }

  var stone = List<Kg>(), room = most
  for kg in weights {
    if not 0 <= kg <= room { return none }
    stone.push(kg)
    room -= kg
  }

  stone
}

// Checks a mixture that's given as parts by weight of each class.
pub fn Sieves.checked_grading(self, parts: [Int]) -> List<Kg> fails Fault {
  claim if succeeds { is_grading(result, @microns.size) }

  grading = @stone_of(parts, max_kg) else fail :bad_grading
  total = grading.sum()
  if total == 0 { fail :bad_grading }

  // Makers print curves as percent passing, which would be read here as much coarser stone.
  if grading.is_sorted() and grading.last() == 100 and total > 100 { fail :not_by_class }
  grading
}
