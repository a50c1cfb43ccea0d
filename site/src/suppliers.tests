test "a series includes both ends, and never passes the thickest" {
  expect Supplier { thinnest: "2,5", thickest: "2,575", step: "0,025" }.in_stock()
    == [2500, 2525, 2550, 2575]
  expect Supplier { thinnest: "2,5", thickest: "2,59", step: "0,05" }.in_stock() == [2500, 2550]
  expect Supplier { thinnest: "2,5", thickest: "2,5" }.in_stock() == [2500]
}

test "a size that's sold out can come back" {
  var supplier = Supplier { thinnest: "2", thickest: "2,1" }
  supplier.set_sold_out(2050, true)
  expect supplier.in_stock() == [2000, 2100]
  supplier.set_sold_out(2050, false)
  expect supplier.in_stock() == [2000, 2050, 2100]
}

test "nothing can be bought from a series that makes no sense" {
  supplier = each(
    Supplier { step: "0" },
    Supplier { step: "" },
    Supplier { step: "0,005" },
    Supplier { thinnest: "5" },
    Supplier { thickest: "x" },
  )
  expect supplier.series() is none and supplier.in_stock().is_empty()
}
