// Cuts the objects out of a JSON object as its text arrives, so that each can be read by itself.
// It checks nothing: the text is valid if all the objects are, and what's left is too.
import json { Json }

// `rest` is the text so far, with {"part": 0} in place of the first object, and so on. The text
// that's still needed is `buffer[kept..filled]`, and it has been looked at as far as `at`.
pub type Splitter {
  rest: List<u8> = [],
  parts: Size = 0,
  buffer: List<u8> = [],
  kept: Size = 0,
  at: Size = 0,
  filled: Size = 0,
  depth: Int = 0,
  is_in_string: Bool = false,
}
  claim @kept <= @at and @kept <= @filled <= @buffer.size

// The text that has arrived, and is neither in `rest` nor in a part yet.
spec fn Splitter.pending(self) -> [u8] { @buffer[@kept..@filled] }

pub fn Splitter.new() -> Splitter { Splitter {} }

// Adds up to `size` more bytes of the text, and returns how many. `read` writes them and counts
// them.
pub fn Splitter.fill<E>(edit self, size: Size, read: fn(edit [u8]) -> Int fails E) -> Int {
  claim @rest == old @rest and @parts == old @parts
  claim if succeeds {
    (old self).pending().is_prefix_of(@pending())
      and @pending().size == (old self).pending().size + result
  }

  if @kept > 0 {
    @buffer.copy_items(@kept, 0, @filled - @kept)
    (@kept, @at, @filled) = (0, @at - @kept, @filled - @kept)
  }

  @buffer.grow_to(@filled + size, 0)
  count = read(edit @buffer[@filled..@filled + size])
  if not 0 <= count <= size { panic("a read fits its room") }
  @filled += count
  count
}

const braces_and_quotes = ascii_set(`{}"`)
const string_stops = ascii_set(`"\`)

// Returns the next object, or none if that needs more of the text.
pub fn Splitter.next_part(edit self) -> List<u8>? {
  // No byte is lost, changed or repeated, and a part's number takes its place.
  spec text = old @rest + (old self).pending()
  claim if result is some(part) {
    start = text.size - @pending().size - part.size
    start >= 0
      and text[start..] == part + @pending()
      and @rest == text[..start] + "\{\"part\": {old @parts}}"
      and @parts == old @parts + 1
  } else {
    @rest + @pending() == text and @parts == old @parts
  }

  while @at < @filled {
    unread = @buffer[@at..@filled]
    @at += if @is_in_string {
      unread.find_in_or_end(string_stops)
    } else {
      unread.find_in_or_end(braces_and_quotes)
    }

    if @at == @filled { break }
    mark = @buffer[@at]
    @at += if mark == '\\' { 2 } else { 1 }
    if mark == '"' { @is_in_string = not @is_in_string }
    if mark == '{' {
      @depth += 1
      if @depth == 2 { @keep_as_rest(@at - 1) }
    }

    if mark == '}' {
      @depth -= 1
      if @depth == 1 { return @cut_part() }
    }
  }

  none
}

fn Splitter.keep_as_rest(edit self, end: Size) {
  proved require @kept <= end <= min(@at, @filled)
  claim @rest + @pending() == old @rest + (old self).pending()

  @rest.extend(@buffer[@kept..end])
  @kept = end
}

fn Splitter.cut_part(edit self) -> List<u8> {
  proved require @at <= @filled
  claim result + @pending() == (old self).pending()
  claim @rest == old @rest + "\{\"part\": {old @parts}}" and @parts == old @parts + 1

  part = copy @buffer[@kept..@at]
  @rest.extend("\{\"part\": {@parts}}")
  (@parts, @kept) = (@parts + 1, @at)
  part
}

data Collection { features: List<Placeholder> }
data Placeholder { part: Size }
Collection is Json

// Once the text has ended, returns the numbers of the parts that are its "features". That's none if
// it isn't a collection.
pub fn Splitter.features(take self) -> List<Size>? {
  if @depth != 0 { return none }
  text = concat([@rest, @buffer[@kept..@filled]])
  collection = json.decode<Collection>(text) catch _ { return none }
  collection.features.map(placeholder => placeholder.part)
}
