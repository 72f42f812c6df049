// Neither search can stand in for the other. giveaway.tests tries the two together.

const plain_words: List<Text> = ["weissmann", "kowalska", "weissmannkowalska", "1912"]
const double_name = Hope { surname: "Weißmann-Kowalska", event: :died, year: 1912 }

test "only a word may be the start of a spelling, half of one, or have SS for its ß" {
  word = each("WEIßMANNKO?", "KOWAL?KA", "WEISSM?NN")
  expect find_word("Is it {word} there?", plain_words) == word
  expect find_stretch("Is it {word} there?", double_name) is none
}

test "only a stretch may run into other text, or have a ? for a hyphen or a ß" {
  (text, stretch) = each(("zm.19?2r.", "19?2"), ("WEI?MANN?KOWALSKA", "WEI?MANN?KOWALSKA"))
  expect find_stretch(text, double_name) == stretch
  expect find_word(text, plain_words) is none
}
