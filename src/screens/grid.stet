// Where the chart's columns are on the screen, and which words each one stands for.
import unicode
import /src/app { App }
import /src/band { Scale }

// Each row has a mark, a name and a word total to the left of its band, and the longest
// silence to the right.
pub const mark_width = 2
const min_number_width = 8
const max_name_width = 14

pub data Grid {
  name_width: Size,
  number_width: Size,
  left: Size,  // The screen column at which the bands begin.
  width: Size,
  fit: Scale,  // The smallest scale at which the whole play fits in `width`.
  scale: Scale,
  count: Size,  // The columns in the whole play, of which `first..end` are on the screen.
  first: Size = 0,
  end: Size = 0,
  cursor: Size = 0,
}

pub fn Grid.new(app: App, screen_width: Size) -> Grid {
  // The cursor is on the screen, and no band runs into the numbers beside it.
  claim result.first <= result.cursor < result.end <= result.first + result.width

  // Zoomed right out, every word is on the screen.
  claim if app.zoom is :whole_play {
    result.first == 0 and result.end * result.scale >= app.play.words
  }

  name_width = min(max_name_width, screen_width / 7)
  number_width = max(app.play.words.with_commas().size + 1, min_number_width)
  left = mark_width + name_width + number_width
  width = max(screen_width - left - number_width, 1)
  fit = max(app.play.words.ceil_div(width), 1)
  scale = app.zoom.scale(fit)
  var grid = Grid {
    name_width,
    number_width,
    left,
    width,
    fit,
    scale,
    count: band.column_count(app.play.value, scale),
  }

  grid.cursor = grid.column_of(app.place.word(app.play.value))
  grid.first = max(min(grid.cursor - width / 2, grid.count - width), 0)
  grid.end = min(grid.first + width, grid.count)
  grid
}

// What happens after the last word goes in the last column.
pub fn Grid.column_of(self, word: Size) -> Size { min(word / @scale, @count - 1) }

pub fn Grid.shows(self, column: Size) -> Bool { @first <= column < @end }

pub fn Grid.x(self, column: Size) -> Int { @left + column - @first }

// Returns the screen column at which the numbers to the right of the bands begin.
pub fn Grid.right(self) -> Int { @left + @width + 1 }

pub fn Grid.right_aligned(self, text: Str) -> Text { unicode.pad_start(text, @number_width - 1) }

// Returns the first and last columns that hold these words. Even no words get one.
pub fn Grid.columns_of(self, start: Size, end: Size) -> (Size, Size) {
  (@column_of(start), @column_of(max(end - 1, start)))
}
