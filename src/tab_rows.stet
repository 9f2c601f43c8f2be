// What the tabs' rows are made of.
import extra/term_ui as ui
import extra/tui { Run, Style }

pub fn line(take runs: List<Run>) { ui.styled_text(runs, wraps: false) }

pub fn marker(is_selected: Bool) -> Run {
  Run { text: if is_selected { "▸" } else { " " } }
}

// A value that the arrows change when it's selected.
pub fn setting(value: Str, width: Size, is_selected: Bool) -> Run {
  padded = value.pad_end(width)
  Run {
    text: if is_selected { "‹ {padded} ›" } else { "  {padded}  " },
    style: Style { reverse: is_selected },
  }
}
