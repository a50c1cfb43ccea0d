// A sheet as a file, to keep or to take to another browser.
import browser
import json
import ./saves { read_sheet }
import ./sheets { Sheet }
import ./state
import ./words { say }

pub fn save_file() {
  name = if state.sheet.engine.is_blank() { say(:file_name) } else { state.sheet.engine }
  Files.download(File([json.encode(state.sheet)], "{name}.json"))
}

// Returns none if the file isn't a saved sheet.
pub fn read_file(file: File) -> Sheet? { read_sheet(try await Files.read_text(file)) }
