import ./stone { Kg, is_same_or_finer, max_kg, mixed, share_out, weight_of }

pub data Crusher {
  // This many of the finest classes fall through the gap as they are.
  unbroken_classes: Size,
  // What larger stone breaks into, as parts by weight of each class.
  product: List<Kg>,
  outlet: Size,
}

// Returns what `stone` becomes in one pass.
pub fn Crusher.crush(self, stone: [Kg]) -> List<Kg> {
  require stone.size == @product.size, stone.sum() <= max_kg, @product.sum() <= max_kg

  // **Crushing never makes stone larger,** and doesn't change its weight.
  claim is_same_or_finer(result, stone)

  // Some of each class that it can break is broken, however little there is.
  claim every class in @unbroken_classes..stone.size {
    if stone[class] > 0 and @product[..class].sum() > 0 {
      result[..class].sum() > stone[..class].sum()
    }
  }

  var crushed = List<Kg>()
  for class, kg in stone {
    invariant is_same_or_finer(crushed, stone[..class])

    // A class only breaks into its own size and finer ones, whatever else the product has.
    if class < @unbroken_classes or kg == 0 or weight_of(@product[..class]) == 0 {
      crushed.push(kg)
    } else {
      crushed.push(0)
      crushed = mixed(crushed, broken(kg, @product[..=class]))
    }
  }

  crushed
}

// Breaks `kg` of the last class in `pieces` into those proportions. At least a kilogram gets
// smaller, or the last of a loop's stone would go round for ever.
fn broken(kg: Kg, pieces: [Kg]) -> List<Kg> {
  require kg >= 1, pieces.size >= 1, pieces[..pieces.size - 1].sum() >= 1, pieces.sum() <= max_kg

  claim result.size == pieces.size and result.sum() == kg
  claim result[..pieces.size - 1].sum() >= 1

  own_class = pieces.size - 1
  shares = share_out(kg, pieces)
  if shares[own_class] < kg { shares } else { share_out(1, pieces[..own_class]) + [kg - 1] }
}
