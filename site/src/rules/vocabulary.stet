// The words that the toy can suggest. They were chosen to be at home on a card.
import ./words { Word }

const listing: Str = embed "vocabulary.txt"

pub fn of_length(length: Int) -> List<Word> {
  listing.words().list().filter(text => text.size == length).map(words.known)
}
