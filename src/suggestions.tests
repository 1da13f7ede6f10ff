const station: List<Text> = ["ana ruiz", "the ruiz brothers", "ruiz", "dj kol", "jay - z", "кино"]

fn suggest(key: Str, keys: [Text] = station) -> List<Text> {
  owners = List.filled_by(keys.size, at => Size(at))
  Suggester.new(keys, owners).closest(key).map(artist => keys[artist])
}

test "a letter that's wrong, extra, missing or out of place still finds the name" {
  expect suggest(each("dj col", "dj koll", "dj kl", "dj klo", "djkol")) == ["dj kol"]
  expect suggest("jay z") == ["jay - z"]
  expect suggest("кина") == ["кино"]
}

test "a shortened name, or one with its words in another order, is found" {
  expect suggest("ruiz bros") == ["the ruiz brothers"]
  expect suggest("kol dj") == ["dj kol"]
}

test "a typo in one word of a name is found, after whole names that are as close" {
  expect suggest("brothres") == ["the ruiz brothers"]
  expect suggest("ruis") == ["ruiz", "ana ruiz", "the ruiz brothers"]
}

test "only the three closest are suggested, each once" {
  expect suggest("marian", ["marlon", "mariana ruiz", "marion", "maria", "marian marian"])
    == ["marian marian", "marion", "maria"]
}

test "an artist takes one of the three places, however many of their spellings are close" {
  keys: List<Text> = ["maria", "marion", "marian ruiz", "mariam", "marianissima", "marianopolis"]
  expect Suggester.new(keys, [0, 0, 0, 1, 2, 2]).closest("marian") == [0, 1, 2]
}

test "one typo is allowed for every three characters" {
  expect suggest("marxxn", ["marian"]) == ["marian"]
  expect suggest("maxxxn", ["marian"]).is_empty()
  expect suggest("marix", ["maria"]) == ["maria"]
  expect suggest("marxx", ["maria"]).is_empty()
}

test "a name with a typo comes before one that the fragment could be short for" {
  expect suggest("kol", ["kolossus", "col"]) == ["col", "kolossus"]
}

test "nothing is suggested if nothing is close" {
  expect suggest(each("metallica", "zoe", "!")).is_empty()
}

fn slow_typo_count(a: [Char], b: [Char]) -> Int {
  if a.is_empty() or b.is_empty() { return a.size + b.size }
  var counts: List<Int> = [
    slow_typo_count(a[1..], b) + 1,
    slow_typo_count(a, b[1..]) + 1,
    slow_typo_count(a[1..], b[1..]) + if a[0] == b[0] { 0 } else { 1 },
  ]
  if a.size > 1 and b.size > 1 and a[0] == b[1] and a[1] == b[0] {
    counts.push(slow_typo_count(a[2..], b[2..]) + 1)
  }

  counts.sorted()[0]
}

type Letter = a | b | c
type ShortWord = List<Letter> where it.size <= 6
type Limit = Int where 0 <= it <= 4

test "typos are counted as a slow search counts them" (
  first: ShortWord,
  second: ShortWord,
  limit: Limit,
) {
  a = first.flat_map(letter => letter.name.char_list())
  b = second.flat_map(letter => letter.name.char_list())
  typos = slow_typo_count(a, b)
  expect count_typos(a, b, limit) == if typos <= limit { some(typos) } else { none }
  expect least_typos(letter_mask(a), letter_mask(b)) <= typos
}
