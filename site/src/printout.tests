// A person follows the page's own words, with real shims, on drawn engines. No claim reaches what's
// drawn, so this is what ties the plan to the paper.
import test_tabs { BrowserTab, css }
import ./helpers { SmallJob }
import ./jobs { Shim }
import ./lengths { read_thickness, write_length }
import ./page_helpers { RecheckColumn, name_of, notes, open_sheet, recheck_rows, shopping, totals }

with test_tabs

// Shims are kept by the name of the valve that they're in, or that they're meant for.
data Workshop {
  engine: Map<Text, Shim>,
  drawer: List<Shim>,
  bought: Map<Text, Shim> = Map(),
  bench: Map<Text, (Text, Shim)> = Map(),
  with_stand_in: List<Text>,
}

fn shim_of(printed: Str) -> Shim {
  Shim { thickness: read_thickness(printed) else panic("{printed} is no thickness") }
}

data Line { quantity: Text, size: Text, valves: Text }

// Reads a line of the shopping list, such as "2 ×|2.70|Intake 1a, Intake 2b|2.68–2.71".
fn line_of(row: Str) -> Line {
  [quantity, size, valves, _] = row.split('|').list() else panic("{row}")
  Line { quantity, size, valves }
}

fn Workshop.buy(edit self, line: Line) {
  names = line.valves.split_text(", ").list()
  expect line.quantity == "{names.size} ×"
  for name in names { @bought[name] = shim_of(line.size) }
}

fn cell(row: Str, column: RecheckColumn) -> Text { row.split('|').list()[Int(column)] }

// Reads a half of a step such as "Out 2.45 for Exhaust 3a".
fn Workshop.take_out(edit self, name: Str, half: Str) {
  expect @engine.has(name) == (half != "Already empty")
  if half == "Already empty" { return }
  expect half.starts_with("Out stand-in ") == @with_stand_in.has(name)
  @with_stand_in.retain(other => other != name)
  rest = half.replace("stand-in ", "")
  (size, some(destination)) =
    (rest.strip_prefix("Out ") else panic("{half}")).cut(' ') else panic("{half}")
  shim = @engine.swap_remove(name) else panic("{name} is empty")
  expect shim == Shim { ..shim_of(size), is_worn: destination == "worn, discard" }
  if destination == "to spares" { @drawer.push(shim) }
  if destination.strip_prefix("for ") is some(receiver) { @bench[receiver] = (name, shim) }
}

// Reads a half such as "In 2.40 from spares".
fn Workshop.put_in(edit self, name: Str, half: Str) {
  if half == "Leave it empty" { return }
  if half.starts_with("In stand-in ") { @with_stand_in.push(name) }
  rest = half.replace("stand-in ", "")
  (size, some(source)) =
    (rest.strip_prefix("In ") else panic("{half}")).cut(' ') else panic("{half}")
  shim = shim_of(size)
  expect not @engine.has(name)
  @engine[name] = shim
  match source {
    "new" => expect @bought.swap_remove(name) == shim
    "from spares" => _ = @drawer.remove(@drawer.find(shim) else panic("no spare of {size}"))
    else => expect @bench.swap_remove(name).map(it => ("from {it.0}", it.1)) == ("{source}", shim)
  }
}

test "whoever follows the page ends up with every gap in range, or has been warned" (
  small: SmallJob,
  turns_camshaft: Bool,
) {
  set_time_limit(5m)
  sheet = small.sheet(turns_camshaft: turns_camshaft)
  valves = sheet.layout.places().filter_map(place => sheet.valve(place))
  names = valves.map(it => name_of(it.place))
  left_alone = valves.filter(it => sheet.reading(it.place).is_left_alone)
  tab = open_sheet(sheet)

  var workshop = Workshop {
    engine: Map.of(valves.filter(it => not it.is_empty), it => (name_of(it.place), it.shim)),
    drawer: sheet.spares,
    with_stand_in: valves.filter(it => it.has_stand_in).map(it => name_of(it.place)),
  }

  warnings = notes(tab)
  lines = shopping(tab).map(row => line_of(row))
  for line in lines.filter(it => it.size != "stand-in") { workshop.buy(line) }
  lacking = lines.filter(it => it.size == "stand-in").map(it => it.valves)
  expect lacking
    == warnings.filter_map(it => if it.cut_text(" needs a stand-in") is (name, some(_)) {
      "{name}"
    } else {
      none
    })

  purchases = workshop.bought.size
  halves = tab.texts(css(".step .half"))
  for at, heading in tab.texts(css(".step .where")) {
    name = heading.strip_prefix("{at + 1}. ") else panic("{heading}")
    expect not left_alone.any(it => name_of(it.place) == name)
    was_empty = not workshop.engine.has(name)
    workshop.take_out(name, halves[2 * at])
    workshop.put_in(name, halves[2 * at + 1])

    // Once the empty valves have been seen to, the camshaft turns on none that hasn't been named.
    if turns_camshaft and not was_empty {
      expect names.all(it => workshop.engine.has(it) or lacking.has(it))
    }
  }

  expect workshop.bought.size == 0 and workshop.bench.size == 0
  moves = halves.count(half => half.starts_with("In ") and not half.contains("stand-in"))
  expect totals(tab).has("{purchases} to buy") and totals(tab).has(moves.with_noun("move", "moves"))

  table = recheck_rows(tab)
  lived_with = warnings.filter(it => it.starts_with("Left alone, though out of range:"))
  expect lived_with.size <= 1
  for valve in valves {
    name = name_of(valve.place)
    shim = workshop.engine.get(name)
    row = table.first_where(it => cell(it, :valve) == name) else panic("{name} has no row")
    expect cell(row, :old_shim).ends_with(" empty") == valve.is_empty
    expect (cell(row, :measured) == "empty") == (valve.is_empty and shim is none)
    least = if valve.place.side == :intake { 150 } else { 250 }
    is_fine = least <= valve.gap <= least + 50
    expect lived_with.any(it => it.contains(name)) == (left_alone.has(valve) and not is_fine)
    if left_alone.has(valve) {
      expect shim == valve.shim and not valve.shim.is_worn and cell(row, :new_shim) == "left alone"
      expect cell(row, :expected_gap) == if is_fine { write_length(valve.gap) } else { "" }
      expect not warnings.any(it => it.starts_with("No size for {name},"))
      continue
    }

    if warnings.first_where(it => it.starts_with("No size for {name},")) is some(warning) {
      space = valve.gap + valve.shim.thickness
      expect warning.contains("stays in a valve that’s left alone")
        == left_alone.any(it => least <= space - it.shim.thickness <= least + 50)
      expect warning.ends_with("The valve is left without a shim.")
        == (shim is none and not valve.is_empty)
      expect warning.contains("The valve is empty.") == (shim is none and valve.is_empty)
      expect warning.ends_with("Don’t run the engine.") == workshop.with_stand_in.has(name)
      is_lent = (valve.is_empty or valve.shim.is_worn) and shim is not none
      expect shim?.is_worn != true and cell(row, :expected_gap) == ""
      expect cell(row, :new_shim)
        == if is_lent {
          "No size, stand-in {write_length(shim?.thickness else 0)}"
        } else {
          "No size"
        }

      continue
    }

    fitted = shim else panic("{name} is left empty without a warning")
    gap = valve.gap + valve.shim.thickness - fitted.thickness
    expect least <= gap <= least + 50 and not fitted.is_worn
    expect cell(row, :new_shim) == write_length(fitted.thickness)
      or (cell(row, :new_shim) == "stays" and fitted == valve.shim)
    expect cell(row, :expected_gap)
      == if workshop.with_stand_in.has(name) { "" } else { write_length(gap) }
  }
}
