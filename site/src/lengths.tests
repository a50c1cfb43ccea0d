test "a comma and a point both mark the decimals" {
  expect read_length("0,15") == 150
  expect read_length("0.15") == 150
  expect read_length("2,525") == 2525
  expect read_length(",2") == 200
  expect read_length("3") == 3000
  expect read_length("3,") == 3000
  expect read_length(" 2,05 mm ") == 2050
}

test "anything else is refused" {
  typed =
    each("", ",", "mm", "-0,1", "+1", "0,1234", "1,2,3", "1.000,5", "0, 1", "1e3", "0,1x", "½")
  expect read_length(typed) is none
}

test "a length with its decimal mark left out is refused" {
  expect read_gap("15") is none
  expect read_thickness("255") is none
}

test "the limits themselves are allowed" {
  expect read_gap("0") == 0 and read_gap("2") == 2000 and read_gap("2,001") is none
  expect read_thickness("0,1") == 100 and read_thickness("0,099") is none
  expect read_thickness("30") == 30_000 and read_thickness("30,001") is none
}

test "a third decimal is written only when it's needed" {
  expect write_length(2500) == "2.50"
  expect write_length(2525, decimal_mark: ",") == "2,525"
  expect write_length(5) == "0.005"
  expect write_length(0) == "0.00"
  expect write_length(-40) == "−0.04"
}

test "every length reads back as it was written" {
  for length in 0..=max_thickness {
    expect read_length(write_length(length)) == length
    expect read_length(write_length(length, decimal_mark: ",")) == length
  }
}

test "every spelling of a length gives its micrometers, and a fourth decimal is never rounded" {
  mark = each(".", ",")
  for length in 0..=max_thickness {
    (whole, part) = (length / 1000, length % 1000)
    in_full = "{whole}{mark}{part.zero_pad(3)}"
    expect read_length(in_full) == length
    expect read_length("{in_full}{length % 10}") is none
    if part % 10 == 0 {
      expect read_length("{whole}{mark}{(part / 10).zero_pad(2)}") == length
    }

    if part % 100 == 0 { expect read_length("{whole}{mark}{part / 100}") == length }
  }
}

test "a length is the same however it's written, and a slip only as itself" {
  expect is_same_length("2.50", each("2,5", "2.500 mm", "02.5"))
  expect not is_same_length("2.50", each("2.501", "", "2.5x"))
  expect is_same_length("", "") and not is_same_length("2.5x", each("2.6x", "", "2.5"))
}
