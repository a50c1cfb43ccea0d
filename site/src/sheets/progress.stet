// The ticks and the new gaps, which the sheet keeps until the work is recorded.
part of sheets

pub fn Sheet.set_ticked(edit self, change: Change, is_ticked: Bool) {
  claim identical(self, Sheet { ..old self, ticked: @ticked })
  claim every other: Change {
    @ticked.has(other) == if other == change { is_ticked } else { (old @ticked).has(other) }
  }

  @ticked.retain(other => other != change)
  if is_ticked { @ticked.push(change) }
}

pub fn Sheet.set_gap_afterward(edit self, place: Place, new_shim: Thickness?, gap: Str) {
  @rechecks[place] = Recheck { new_shim, gap, beside: @reading(place) }
}

// A gap that was measured with one shim says nothing of another, so it counts only for that one.
pub fn Sheet.gap_afterward(self, place: Place, new_shim: Thickness?) -> Text {
  recheck = @rechecks.get(place) else return ""
  if recheck.new_shim != new_shim { return "" }
  if new_shim is none and not recheck.still_matches(@reading(place)) { return "" }
  recheck.gap
}

// A worn mark doesn't change which shim is in the valve, so it isn't compared.
fn Recheck.still_matches(self, reading: Reading) -> Bool {
  beside = @beside else return false
  if beside.is_empty or reading.is_empty or beside.stand_in != reading.stand_in { return false }
  is_same_length(beside.gap, reading.gap) and is_same_length(beside.shim, reading.shim)
}
