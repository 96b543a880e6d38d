import ./fixtures { bounds, message_from, writing_of }

expect lines("", :quill).is_empty()

test "the lines are evenly spaced around the middle, and a blank one takes its place" {
  found = lines("Hi\n\nyou", :marker)
  expect found.size == 3 and found[1].is_empty()
  for (i, text, y) in [(0, "Hi", -66.15), (2, "you", 66.15)] {
    expect found[i]
      == ink.marks(plain_hand.write(text), :marker, scale: 0.27, at: Point { x: 0, y })
  }
}

fn expect_to_fit(message: Str, pen: Pen) {
  (texts, found) = (writing.lines_of(message), lines(message, pen))
  expect found.map(marks => marks.size) == texts.map(text => plain_hand.write(text).size)
  var edge = -205.0
  for marks in found {
    if marks.is_empty() { continue }
    box = bounds(marks, pen)
    expect box.top > edge and box.left > -331.0 and box.right < 331.0
    expect (box.left + box.right).abs() < 15.0
    edge = box.bottom
  }

  expect edge < 205.0
}

test "the widest and the tallest messages fit, and their lines are centered and don't touch" {
  pen = each(Pen.quill, :brush, :marker)
  for line in ["W".repeat(36), "'lQjy"] {
    expect_to_fit(List.filled(6, line).join("\n"), pen)
    expect_to_fit("a\n{line}\n\nb", pen)
  }
}

test "any message fits" (typed: List<List<u8>>, pen: Pen) {
  expect_to_fit(writing_of("", "", message: message_from(typed)).message, pen)
}
