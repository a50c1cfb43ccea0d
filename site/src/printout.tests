// A person follows the page's own words, with real shims, on drawn engines. No claim reaches what's
// drawn, so this is what ties the plan to the paper.
import test_tabs { BrowserTab, css }
import ./helpers { SmallJob }
import ./jobs { Shim, Valve }
import ./lengths { read_thickness, write_length }
import ./page_helpers { open_sheet }

with test_tabs

// Shims are kept by the name of the valve that they're in, or that they're meant for.
data Workshop {
  engine: Map<Text, Shim>,
  drawer: List<Shim>,
  bought: Map<Text, Shim> = Map(),
  bench: Map<Text, (Text, Shim)> = Map(),
  with_stand_in: List<Text>,
}

fn name_of(valve: Valve) -> Text {
  side = if valve.place.side == :intake { "Intake" } else { "Exhaust" }
  "{side} {valve.place.cylinder}{["a", "b", "c"][valve.place.number - 1]}"
}

fn shim_of(printed: Str) -> Shim {
  Shim { thickness: read_thickness(printed) else panic("{printed} is no thickness") }
}

fn rows(tab: BrowserTab, part: Str, columns: Size) -> List<List<Text>> {
  tab.texts(css("{part} td")).chunks(columns).list().map(cells => cells.list())
}

// Reads a line such as "2 × | 2.70 | Intake 1a, Intake 2b | 2.68–2.71".
fn Workshop.buy(edit self, cells: [Text]) {
  names = cells[2].split_text(", ").list()
  expect cells[0] == "{names.size} ×"
  for name in names { @bought[name] = shim_of(cells[1]) }
}

// Reads a half of a step such as "Out 2.45 for Exhaust 3a".
fn Workshop.take_out(edit self, name: Str, half: Str) {
  expect @engine.has(name) == (half != "Already empty")
  if half == "Already empty" { return }
  expect half.starts_with("Out stand-in ") == @with_stand_in.has(name)
  @with_stand_in.retain(other => other != name)
  rest = half.replace("stand-in ", "")
  (size, some(destination)) =
    (rest.strip_prefix("Out ") else panic("{half}")).cut(' ') else panic("{half}")
  shim = @engine.swap_remove(name) else panic("{name} is empty")
  expect shim == Shim { ..shim_of(size), is_worn: destination == "worn, discard" }
  if destination == "to spares" { @drawer.push(shim) }
  if destination.strip_prefix("for ") is some(receiver) { @bench[receiver] = (name, shim) }
}

// Reads a half such as "In 2.40 from spares".
fn Workshop.put_in(edit self, name: Str, half: Str) {
  if half == "Leave it empty" { return }
  if half.starts_with("In stand-in ") { @with_stand_in.push(name) }
  rest = half.replace("stand-in ", "")
  (size, some(source)) =
    (rest.strip_prefix("In ") else panic("{half}")).cut(' ') else panic("{half}")
  shim = shim_of(size)
  expect not @engine.has(name)
  @engine[name] = shim
  match source {
    "new" => expect @bought.swap_remove(name) == shim
    "from spares" => _ = @drawer.remove(@drawer.find(shim) else panic("no spare of {size}"))
    else => expect @bench.swap_remove(name).map(it => ("from {it.0}", it.1)) == ("{source}", shim)
  }
}

test "whoever follows the page ends up with every gap in range, or has been warned" (
  small: SmallJob,
  turns_camshaft: Bool,
) {
  set_time_limit(5m)
  sheet = small.sheet(turns_camshaft: turns_camshaft)
  valves = sheet.layout.places().filter_map(place => sheet.valve(place))
  left_alone = valves.filter(it => sheet.reading(it.place).is_left_alone)
  tab = open_sheet(sheet)

  var workshop = Workshop {
    engine: Map.of(valves.filter(it => not it.is_empty), it => (name_of(it), it.shim)),
    drawer: sheet.spares,
    with_stand_in: valves.filter(it => it.has_stand_in).map(name_of),
  }

  notes = tab.texts(css("#plan .note"))
  lines = rows(tab, ".shopping", 4)
  for cells in lines.filter(it => it[1] != "stand-in") { workshop.buy(cells) }
  lacking = lines.filter(it => it[1] == "stand-in").map(it => it[2])
  expect lacking == notes.filter_map(it => if it.cut_text(" needs a stand-in") is (name, some(_)) {
    "{name}"
  } else {
    none
  })

  purchases = workshop.bought.size
  halves = tab.texts(css(".step .half"))
  for at, heading in tab.texts(css(".step .where")) {
    name = heading.strip_prefix("{at + 1}. ") else panic("{heading}")
    expect not left_alone.map(name_of).has(name)
    was_empty = not workshop.engine.has(name)
    workshop.take_out(name, halves[2 * at])
    workshop.put_in(name, halves[2 * at + 1])

    // Once the empty valves have been seen to, the camshaft turns on none that hasn't been named.
    if turns_camshaft and not was_empty {
      expect valves.map(name_of).all(it => workshop.engine.has(it) or lacking.has(it))
    }
  }

  expect workshop.bought.size == 0 and workshop.bench.size == 0
  moves = halves.count(half => half.starts_with("In ") and not half.contains("stand-in"))
  expect tab.texts(css(".totals span"))[1..3]
    == ["{purchases} to buy", moves.with_noun("move", "moves")]

  table = rows(tab, ".recheck", 9)
  lived_with = notes.filter(it => it.starts_with("Left alone, though out of range:"))
  expect lived_with.size <= 1
  for valve in valves {
    name = name_of(valve)
    shim = workshop.engine.get(name)
    row = table.first_where(cells => cells[0] == name) else panic("{name} has no row")
    expect row[3].ends_with(" empty") == valve.is_empty
    expect (row[7] == "empty") == (valve.is_empty and shim is none)
    least = if valve.place.side == :intake { 150 } else { 250 }
    is_fine = least <= valve.gap <= least + 50
    expect lived_with.any(it => it.contains(name)) == (left_alone.has(valve) and not is_fine)
    if left_alone.has(valve) {
      expect shim == valve.shim and not valve.shim.is_worn and row[5] == "left alone"
      expect row[6] == if is_fine { write_length(valve.gap) } else { "" }
      expect not notes.any(it => it.starts_with("No size for {name},"))
      continue
    }

    if notes.first_where(it => it.starts_with("No size for {name},")) is some(warning) {
      space = valve.gap + valve.shim.thickness
      expect warning.contains("stays in a valve that’s left alone")
        == left_alone.any(it => least <= space - it.shim.thickness <= least + 50)
      expect warning.ends_with("The valve is left without a shim.")
        == (shim is none and not valve.is_empty)
      expect warning.contains("The valve is empty.") == (shim is none and valve.is_empty)
      expect warning.ends_with("Don’t run the engine.") == workshop.with_stand_in.has(name)
      is_lent = (valve.is_empty or valve.shim.is_worn) and shim is not none
      expect shim?.is_worn != true and row[6] == ""
      expect row[5]
        == if is_lent {
          "No size, stand-in {write_length(shim?.thickness else 0)}"
        } else {
          "No size"
        }

      continue
    }

    fitted = shim else panic("{name} is left empty without a warning")
    gap = valve.gap + valve.shim.thickness - fitted.thickness
    expect least <= gap <= least + 50 and not fitted.is_worn
    expect row[5] == write_length(fitted.thickness) or (row[5] == "stays" and fitted == valve.shim)
    expect row[6] == if workshop.with_stand_in.has(name) { "" } else { write_length(gap) }
  }
}
