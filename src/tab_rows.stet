// What the tabs' rows are made of.
import extra/term_ui as ui
import extra/tui { Run, Style }
import ./layout { Column }

pub const marker_column = Column { width: 1 }

// A setting has an arrow and a space at each end.
const arrow_width = 2
pub const treatment_column = Column { title: "Treatment", width: 20, title_indent: arrow_width }

pub fn line(take runs: List<Run>) { ui.styled_text(runs, wraps: false) }

pub fn marker(is_selected: Bool) -> Run {
  Run { text: if is_selected { "▸" } else { " " } }
}

// A value that the arrows change when it's selected.
pub fn setting(value: Str, column: Column, is_selected: Bool) -> Run {
  padded = value.pad_end(column.width - 2 * arrow_width)
  Run {
    text: if is_selected { "‹ {padded} ›" } else { "  {padded}  " },
    style: Style { reverse: is_selected },
  }
}
