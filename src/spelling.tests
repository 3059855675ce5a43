// Which ways of writing a name make one household, with one cap, or one owner.
import random
import ./samples { one_of, row_of_three, statements, two_fields, wire_fence }
import ./settlement { settle }
import ./units { Money }
import ./village { Grant, Owner, Village }

// Ann and Bob are in these households. Each has repairs of 500.00, and the cap is 200.00.
fn with_households(take anns: Text?, take bobs: Text?) -> Village {
  var village = two_fields([])
  village.owners[0].household = anns
  village.owners[1].household = bobs
  village.fences = [wire_fence(0, 100, 100)]
  village.rules.grant = Grant { total: 1000, household_cap: 200 }
  village
}

fn grants(take anns: Text?, take bobs: Text?) -> List<Money> {
  statements(with_households(anns, bobs)).map(statement => statement.grant)
}

test "a doubled space or a tab doesn't get a household a second cap" {
  expect grants("Mill Farm", each("Mill  Farm", "mill\tfarm", "Mill\u{a0}Farm")) == [100, 100]
}

test "a wrong letter or a missing space makes another household" {
  expect grants("Mill Farm", each("Mill Form", "MillFarm")) == [200, 200]
}

// These write names of known words, with any case and any of Unicode's white space, and expect the
// words alone to say whether two names are the same.
const blanks = (
  "\t\n\u{b}\u{c}\r \u{85}\u{a0}\u{1680}\u{2000}\u{2001}\u{2002}\u{2003}\u{2004}"
    + "\u{2005}\u{2006}\u{2007}\u{2008}\u{2009}\u{200a}\u{2028}\u{2029}\u{202f}\u{205f}\u{3000}"
).char_list()

type Blank = Int where 0 <= it < 25
type Blanks = List<Blank> where it.size <= 3

// Some have the same letters, in other words.
table Name     | words: Str {
  farm         | "mill farm"
  form         | "mill form"
  run_together | "millfarm"
  cut_later    | "millf arm"
  old_farm     | "old mill farm"
}

// What comes before the first word, and after each.
data Hand { margin: Blanks, spaces: [(Blank, Blanks); 3], has_last_space: Bool, is_upper: Bool }

fn Hand.write(self, name: Name) -> Text {
  words = name.words.words().list()
  var text = spaced(@margin)
  for i, word in words {
    text += if @is_upper { word.upper_ascii() } else { Text(word) }
    if i + 1 < words.size or @has_last_space { text += spaced([@spaces[i].0] + @spaces[i].1) }
  }

  text
}

fn spaced(run: [Blank]) -> Text { run.map(blank => "{blanks[blank]}").join("") }

test "households have one cap if their names have the same words, and otherwise two" (
  name: Name,
  hands: [Hand; 2],
) {
  for other in Name.all {
    grant: Money = if name == other { 100 } else { 200 }
    expect grants(hands[0].write(name), hands[1].write(other)) == [grant, grant]
  }
}

test "owners are refused if their names have the same words, and otherwise accepted" (
  name: Name,
  hands: [Hand; 2],
) {
  for other in Name.all {
    var village = row_of_three()
    village.owners.push(Owner { name: hands[0].write(name), requires: "wire" })
    village.owners.push(Owner { name: hands[1].write(other), requires: "wire" })
    if name == other {
      expect settle(village) fails :repeated_owner(_)
    } else {
      expect statements(village).size == 5
    }
  }
}

test "a household is listed as its first member by name spells it, whoever is listed first" {
  var village = with_households("MILL FARM", "Mill Farm")
  if each(false, true) { village.owners.reverse() }
  expect settle(village).households.map(household => (household.name, household.grant))
    == [("MILL FARM", 200)]
}

test "naming an owner as a household doesn't join the one that they named" {
  expect grants("Bob", "Farm") == [200, 200]
  expect grants("Bob", none) == [100, 100]
}

test "a household has one cap whichever I, apostrophe or invisible character is typed" {
  (anns, bobs) = each(
    ("Yılmaz", "YILMAZ"),
    ("Işık", "IŞIK"),
    ("İnce", "ince"),
    ("O'Neil", "O’Neil"),
    ("Groß", "Gross"),
    ("Mill Farm", "Mill Farm\u{200b}"),
  )
  expect grants(anns, bobs) == [100, 100]
}

test "another accent, or a missing apostrophe, makes two households" {
  expect grants("Müller", "Muller") == [200, 200] and grants("O'Neil", "ONeil") == [200, 200]
}

test "two owners can't differ only in their apostrophes" {
  var village = row_of_three()
  village.owners += [
    Owner { name: "O'Neil", requires: "wire" },
    Owner { name: "O’Neil", requires: "wire" },
  ]
  expect settle(village) fails :repeated_owner("O’Neil")
}

test "no letter's capital, or small form, makes another name" {
  for code in 0..0x20000 {
    letter = Char.of(u32(code)) else continue
    if not unicode.is_upper(letter) and not unicode.is_lower(letter) { continue }
    name = "a{letter}b"
    forms = [
      unicode.upper(name),
      unicode.lower(name),
      unicode.nfd(name),
      unicode.upper(unicode.nfd(name)),
    ]
    for form in forms { expect name_key(form) == name_key(name) }
  }
}

// Each has all the ways to type it.
const letters: List<List<Text>> = [
  ["i", "I", "ı", "İ", "I\u{307}", "i\u{307}", "I\u{ad}\u{307}"],
  ["í", "Í", "ı\u{301}", "İ\u{301}"],
  ["ị", "Ị", "İ\u{323}", "Ị\u{307}"],
  ["z", "Z"],
  ["ż", "Ż", "z\u{307}"],
  ["ss", "SS", "ß", "ẞ"],
  ["'", "‘", "’"],
  ["a a", "a \u{200b} a", "a\u{feff}\u{a0}A"],
]

const invisibles: List<Text> = ["", "\u{200b}", "\u{2060}", "\u{feff}", "\u{ad}"]

type Letter = Int where 0 <= it < 8

fn typed(name: [Letter], edit rng: random.Rng) -> Text {
  var text = one_of(invisibles, edit rng) + one_of(["", " "], edit rng)
  for letter in name {
    text += one_of(letters[letter], edit rng) + one_of(invisibles, edit rng)
  }

  text
}

test "households have one cap if their names have the same letters, however they're typed" (
  name: [Letter; 3],
  seed: u64,
) {
  var rng = random.new(seed)
  for last in 0..letters.size {
    other = [name[0], name[1], Letter(last)]
    grant: Money = if other == name { 100 } else { 200 }
    expect grants(typed(name, edit rng), typed(other, edit rng)) == [grant, grant]
  }
}
