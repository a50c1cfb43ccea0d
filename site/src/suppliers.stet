// The sizes that can be bought: a series in even steps, less those that are sold out.
import json { Json }
import ./lengths { Thickness, read_length, read_thickness }

// More sizes than this are a slip in the step, and too many to show.
pub const max_sizes = 400

pub data Supplier {
  thinnest: Text = "2",
  thickest: Text = "4",
  step: Text = "0.05",
  sold_out: List<Thickness> = [],
}

pub Supplier is Json

// Whether the entries make a series, and this size is in it.
spec fn is_listed(supplier: Supplier, size: Thickness) -> Bool {
  thinnest = read_thickness(supplier.thinnest) else return false
  thickest = read_thickness(supplier.thickest) else return false
  step = read_length(supplier.step) else return false
  step > 0
    and thickest - thinnest < max_sizes * step
    and thinnest <= size <= thickest
    and (size - thinnest) % step == 0
}

pub spec fn is_for_sale(supplier: Supplier, size: Thickness) -> Bool {
  is_listed(supplier, size) and not supplier.sold_out.has(size)
}

// Returns none unless the three entries make a series.
pub fn Supplier.series(self) -> List<Thickness>? {
  claim every size: Thickness {
    is_listed(self, size) == (result is some(sizes) and sizes.has(size))
  }

  thinnest = try read_thickness(@thinnest)
  thickest = try read_thickness(@thickest)
  step = try read_length(@step)
  if step <= 0 or thinnest > thickest or (thickest - thinnest) / step >= max_sizes { return none }
  count = (thickest - thinnest) / step + 1
  sizes = List.filled_by(count, index => Thickness(thinnest + index * step))
  prove every size in thinnest..=thickest {
    if (size - thinnest) % step == 0 { sizes[(size - thinnest) / step] == size }
  }

  sizes
}

pub fn Supplier.in_stock(self) -> List<Thickness> {
  claim every size: Thickness { result.has(size) == is_for_sale(self, size) }

  (@series() else []).filter(size => not @sold_out.has(size))
}

pub fn Supplier.set_sold_out(edit self, size: Thickness, is_sold_out: Bool) {
  claim every other: Thickness {
    @sold_out.has(other) == if other == size { is_sold_out } else { (old @sold_out).has(other) }
  }

  @sold_out.retain(other => other != size)
  if is_sold_out { @sold_out.push(size) }
}
