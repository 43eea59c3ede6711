// Returns the parts and the numbers of the features, when the text arrives `size` bytes at a time.
fn split(text: [u8], size: Size) -> (List<Text>, List<Size>?) {
  var splitter = Splitter {}, parts = List<Text>()
  for piece in text.chunks(size) {
    _ = splitter.fill(size, (edit room) => {
      room[..piece.size].copy_from(piece)
      piece.size
    })

    while splitter.next_part() is some(part) { parts.push(part.utf8_lossy()) }
  }

  (parts, splitter.features())
}

test "the objects come out whole, wherever the text is cut" {
  [crs, first, second] = [`{"a": {}}`, `{"b": "}\"{"}`, `{"c\\": [{}, "\\"]}`]
  text = `{"crs": ` + crs + `, "{": "\"}", "features": [` + first + ", " + second + "]}\n"
  for size in 1..=text.size {
    (parts, features) = split(text, size)
    expect parts == [crs, first, second] and features == [1, 2]
  }
}

test "a text that isn't a collection has no features" {
  text = each(
    "",
    `[{"features": []}]`,
    `{"features": [{}]`,
    `{"features": [{]}`,
    `{"features": [{} {}]}`,
    `{"features": [{}, 0]}`,
    `{"x": {}, "features": [[0]]}`,
    `{"features": [], "features": []}`,
    `{"features": []} {}`,
    `{"features": [], "x": "\`,
  )

  expect split(text, 5).1 is none
}
