// The size of the screens, and the columns of their tables.

// Every screen is this wide, and stands in the middle of a wider window.
pub const screen_width = 80
pub const min_rows = 24

pub type Align = left | right

pub data Column {
  title: Text = "",
  width: Size,
  align: Align = :left,
  // Where the title starts, if it isn't aligned as the cells are.
  title_indent: Size? = none,
}

pub fn Column.cell(self, text: Str) -> Text {
  if @align is :left { text.pad_end(@width) } else { text.pad_start(@width) }
}

fn Column.title_cell(self) -> Text {
  indent = @title_indent else return @cell(@title)
  (" ".repeat(indent) + @title).pad_end(@width)
}

pub fn heading(columns: [Column]) -> Text {
  columns.map(column => column.title_cell()).join("").trim_end()
}

test "a title is aligned as its cells are, unless it has an indent" {
  name = Column { title: "Name", width: 6 }
  fee = Column { title: "Fee", width: 6, align: :right }
  expect heading([name, fee, Column { ..fee, title_indent: 1 }]) == "Name     Fee Fee"
  expect name.cell("Oil") + fee.cell("$90") == "Oil      $90"
}
