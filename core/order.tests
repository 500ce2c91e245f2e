const letters: List<Text> = ["a", "b", "c", "d", "e"]

type Letter = Int where 0 <= it < 5

fn merged(lists: [Str]) -> Text {
  sequences = lists.map(list => list.bytes.map(letter => Size(letter - 'a')))
  merged_order(letters, sequences).map(at => letters[at]).join("")
}

test "names that no list orders go by name" {
  expect merged([]) == "abcde"
  expect merged(["d", "b"]) == "abcde"
}

test "the lists' own orders are kept" {
  expect merged(["edc", "cba"]) == "edcba"
  expect merged(["a", "b", "ba", "ce", "ed"]) == "baced"
}

test "of two orders, the commoner wins" {
  expect merged(["ab", "ba"]) == "cdeab"
  expect merged(["ab", "ba", "ba"]) == "cdeba"
}

fn distinct(picks: [Letter]) -> List<Size> { Set.of(picks.map(pick => Size(pick))).keys() }

test "lists that follow one order are all kept" (hidden: List<Letter>, picks: List<List<Letter>>) {
  sequences = picks.map(pick => distinct(hidden).filter(at => pick.any(letter => letter == at)))
  order = merged_order(letters, sequences)
  for sequence in sequences { expect order.filter(at => sequence.has(at)) == sequence }
}

test "any lists give each name once, whichever comes first" (picks: List<List<Letter>>) {
  sequences = picks.map(pick => distinct(pick))
  order = merged_order(letters, sequences)
  expect order.sorted() == [0, 1, 2, 3, 4]
  expect merged_order(letters, sequences.reversed()) == order
}

test "a name never gets ahead of one that's before it in every list that has it" (
  picks: List<List<Letter>>,
) {
  sequences = picks.map(pick => distinct(pick))
  order = merged_order(letters, sequences)
  for place, name in order {
    holders = sequences.filter(sequence => sequence.has(name))
    for later in order[place + 1..] {
      expect holders.is_empty() or not holders.all(sequence => is_before(sequence, later, name))
    }
  }
}

fn is_before(sequence: [Size], first: Size, second: Size) -> Bool {
  sequence.find(first) is some(a) and sequence.find(second) is some(b) and a < b
}
