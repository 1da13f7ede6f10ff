fn names_in(credit: Str, names: [Text]) -> List<Text> {
  finder = Finder.new(names.map(name => words.name_key(name))) else panic("the catalog is small")
  finder.find(words.tokenize(credit)).map(mention => names[mention.spelling])
}

const station: List<Text> = ["Ruiz", "Ana Ruiz", "The Ruiz Brothers", "DJ Kol"]

test "each collaborator is found, and a name inside a longer one isn't" {
  expect names_in("Ana Ruiz feat. The Ruiz Brothers vs. DJ Kol", station)
    == ["Ana Ruiz", "The Ruiz Brothers", "DJ Kol"]
}

test "a short name counts where it stands by itself" {
  expect names_in("The Ruiz Brothers (ft.RUIZ)", station) == ["The Ruiz Brothers", "Ruiz"]
}

test "a name isn't found in part of a word" {
  expect names_in(each("Ruizito", "Cruiz", "Ruiz2", "Ruizé", "D'Ruiz", ""), station).is_empty()
}

test "a long name that ends inside a word doesn't hide a short one" {
  expect names_in("The Ruiz Brothershood", station) == ["Ruiz"]
  expect names_in("Diana Ruiz", station) == ["Ruiz"]
}

test "the longest name wins even if it starts later, and the rest can still match" {
  expect names_in("Ana Ruiz Brothers Band", ["Ana", "Ana Ruiz", "Ruiz Brothers Band"])
    == ["Ana", "Ruiz Brothers Band"]
}

test "of two names that are as long, the earlier wins" {
  expect names_in("Ana Ruiz Kol", ["Ruiz Kol", "Ana Ruiz"]) == ["Ana Ruiz"]
}

test "length is in characters, and not in bytes" {
  expect names_in("Кино Ruiz Banda", ["Кино Ruiz", "Ruiz Banda"]) == ["Ruiz Banda"]
}

test "a name can hold punctuation and joining words" {
  names: List<Text> = ["Earth", "Earth, Wind & Fire", "AC/DC", "!!!", "P!nk"]
  expect names_in("Earth,Wind & Fire/AC/DC feat. !!! & P!NK", names)
    == ["Earth, Wind & Fire", "AC/DC", "!!!", "P!nk"]
}

test "a name is found however its marks are spaced or styled" {
  (credit, name) = each(
    ("Guns N'Roses", "Guns N' Roses"),
    ("Lil' Kim", "Lil'Kim"),
    ("Guns N‛ Roses", "Guns N' Roses"),
    ("«Weird Al» Yankovic", "\"Weird Al\" Yankovic"),
    ("'Weird Al' Yankovic", "\"Weird Al\" Yankovic"),
    ("…And Oceans", "...And Oceans"),
  )
  expect names_in("Zoe feat. {credit}", [name]) == [name]
}

test "any name is found in a credit that's just that name" (name: Text) {
  if words.name_key(name).is_empty() { return }  // The catalog refuses such a name.
  expect names_in(name, [name]) == [name]
}

// Each word is part of the next, so a match that ignored word boundaries would show. The others
// have more bytes than characters, are a mark, or have an apostrophe between two of the words.
table Word | text: Str {
  a        | "a"
  ab       | "ab"
  bab      | "bab"
  cyrillic | "жab"
  mark     | "×"
  elided   | "a'ab"
}

fn spelled(phrase: [Word]) -> Text { phrase.map(word => word.text).join(" ") }

// Takes the longest name that fits on words that are still free, until none does.
fn model(credit: [Word], names: [List<Word>]) -> List<Text> {
  var is_free = List.filled(credit.size, true), chosen = List<(Int, Text)>()
  loop {
    var fits = List<(Int, List<Word>)>()
    for start in 0..credit.size {
      for name in names {
        end = start + name.size
        if end <= credit.size
            and credit[start..end] == name
            and not is_free[start..end].has(false) {
          fits.push((start, name))
        }
      }
    }

    (start, name) =
      fits.min_by(fit => (-fit.1.sum(word => word.text.char_count()), fit.0)) else break
    for at in start..start + name.size { is_free[at] = false }
    chosen.push((start, spelled(name)))
  }

  chosen.sorted_by(choice => choice.0).map(choice => choice.1)
}

type Phrase = List<Word> where 1 <= it.size <= 3

test "the names are those that a slow search finds" (credit: List<Word>, phrases: List<Phrase>) {
  var names: List<List<Word>> = [[:ab, :a]]
  for phrase in phrases { names.push_unique(phrase) }
  expect names_in(spelled(credit), names.map(name => spelled(name))) == model(credit, names)
}

// The searcher uses other tables for more than 64 names.
test "every name is found, wherever it is, in a catalog of every short phrase" (
  credit: List<Word>,
) {
  var names = List<Text>()
  for a in Word.all {
    names.push(spelled([a]))
    for b in Word.all {
      names.push(spelled([a, b]))
      for c in Word.all { names.push(spelled([a, b, c])) }
    }
  }

  var expected = List<(Int, Int, Text)>()
  for start in 0..credit.size {
    for end in start + 1..=min(start + 3, credit.size) {
      expected.push((start, end, spelled(credit[start..end])))
    }
  }

  finder = Finder.new(names.map(name => words.name_key(name))) else panic("the catalog is small")
  found = finder.occurrences(words.tokenize(spelled(credit)))
  expect found.map(each => (Int(each.start), Int(each.end), copy names[each.spelling])).sorted()
    == expected
}
