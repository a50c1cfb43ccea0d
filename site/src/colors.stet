// The page's colors say where a shim comes from, or how grave a note is. style.css picks them, by
// `data-source` for the first and `data-gravity` for the second.
import ./outcomes { Source }

// A view may also give "stand-in", "none" for a valve with no size, or "" where no shim goes in.
pub fn source_kind(source: Source) -> Literal {
  match source {
    :valve(_) => "valve"
    :spares => "spares"
    :shop => "shop"
  }
}

pub type Gravity = danger | warning | hint | all_well | plain

pub view Note(gravity: Gravity, children: view(), ...p) {
  <p class="note" data-gravity={gravity} ...>children()</p>
}
