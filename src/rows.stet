// A list of short rows, kept in one allocation and built from the first row to the last.

pub type Rows<T: Plain + Equal> {
  pub readonly items: List<T> = [],
  starts: List<Size> = [0],  // One for each finished row, and then the open row's.
} where starts.size > 0

pub fn Rows.new<T: Plain + Equal>() -> Rows<T> { Rows {} }

// The number of finished rows.
pub fn Rows.height(self) -> Int { @starts.size - 1 }

pub inline fn Rows.row(self, y: Int) -> [T] { @items[@starts[y]..@starts[y + 1]] }

// Where a row starts in `items`.
pub inline fn Rows.start(self, y: Int) -> Int { @starts[y] }

pub inline fn Rows.push(edit self, item: T) { @items.push(item) }

// The last item of the row that's being built.
pub inline fn Rows.last_in_row(self) -> edit T? {
  if @items.size > @starts[@starts.size - 1] { @items.last() } else { none }
}

pub inline fn Rows.end_row(edit self) { @starts.push(@items.size) }

// Ends rows until there are this many.
pub fn Rows.end_rows_to(edit self, height: Int) { @starts.grow_to(height + 1, @items.size) }
