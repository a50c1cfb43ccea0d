// What a typed gap says about a valve.
import ./lengths { Range, read_gap }

// A gap of nothing is `closed`. The valve may be held open by any amount, which no gauge shows.
pub type Verdict = blank | unreadable | no_range | closed | too_tight | in_range | too_loose

pub fn Verdict.is_out_of_range(self) -> Bool { self is :closed | :too_tight | :too_loose }

pub fn verdict_on(typed: Str, range: Range?) -> Verdict {
  claim (result == :in_range)
    == (not typed.is_blank()
      and read_gap(typed) is some(gap)
      and range is some(wanted)
      and wanted.min <= gap <= wanted.max)

  if typed.is_blank() { return :blank }
  gap = read_gap(typed) else return :unreadable
  wanted = range else return :no_range
  verdict = compare_gap(gap, wanted)
  if verdict == :too_tight and gap == 0 { :closed } else { verdict }
}

// The gap may have been worked out, so a zero here doesn't mean that the valve is held open.
pub fn compare_gap(gap: Int, range: Range) -> Verdict {
  if range.has(gap) { return :in_range }
  if gap > range.max { :too_loose } else { :too_tight }
}

test "a gap is judged against both ends of its range" {
  range = Range { min: 150, max: 200 }
  verdicts = ["", "x", "0", "0,149", "0,15", "0,2", "0,201"].map(typed => verdict_on(typed, range))
  expect verdicts == [:blank, :unreadable, :closed, :too_tight, :in_range, :in_range, :too_loose]
  expect verdict_on("0,001", range) == :too_tight
  expect verdict_on("0,15", none) == :no_range
}
