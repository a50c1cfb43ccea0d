// The sizes that can be bought: a series in even steps, less those that are sold out.
import json { Json }
import ./lengths { Thickness, read_length, read_thickness }

// More sizes than this are a slip in the step, and too many to show.
pub const max_sizes = 400

pub data Supplier {
  thinnest: Text = "2",
  thickest: Text = "4",
  step: Text = "0.05",
  sold_out: List<Thickness> = [],
}

pub Supplier is Json

// Returns none unless the three entries make a series.
pub fn Supplier.series(self) -> List<Thickness>? {
  thinnest = try read_thickness(@thinnest)
  thickest = try read_thickness(@thickest)
  step = try read_length(@step)
  if step <= 0 or thinnest > thickest or (thickest - thinnest) / step >= max_sizes { return none }
  List.filled_by((thickest - thinnest) / step + 1, index => Thickness(thinnest + index * step))
}

pub fn Supplier.in_stock(self) -> List<Thickness> {
  claim every size in result { not @sold_out.has(size) }

  (@series() else []).filter(size => not @sold_out.has(size))
}

pub fn Supplier.set_sold_out(edit self, size: Thickness, is_sold_out: Bool) {
  @sold_out.retain(other => other != size)
  if is_sold_out { @sold_out.push(size) }
}
