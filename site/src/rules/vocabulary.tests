test "every word that can be typed has partners to choose from" {
  for length in words.min_letters..=words.max_letters { expect of_length(length).size >= 40 }
}

test "every listed word is offered, to the words of its own length" {
  var offered = List<Text>()
  for length in words.min_letters..=words.max_letters {
    for word in of_length(length) {
      expect word.size == length
      offered.push(words.spell(word))
    }
  }

  expect offered.sorted().join(" ") == listing.words().list().sorted().join(" ")
}

test "every listed word is valid, and is listed once" {
  listed = listing.words().list()
  for text in listed { expect words.spell(words.parse(text)) == text }
  expect Set.of(listed).size == listed.size
}
