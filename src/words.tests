test "a number reads the same whichever script each digit is in" (value: u32, scripts: u16) {
  var typed = ""
  for at, digit in "{value}".char_list() {
    is_devanagari = ((scripts >> at) & 1) == 1
    typed.push_char(if is_devanagari { "०१२३४५६७८९".char_list()[Int(digit) - 48] } else { digit })
  }

  expect tokens(typed) == [:number(value)]
  expect number(" {typed} ") == value
}

type Piece = digit(Digit, is_devanagari: Bool) | point | space | dash | letter
type Digit = Int where 0 <= it <= 9

test "a line splits into the same numbers whichever script each digit is in" (pieces: List<Piece>) {
  var western = "", mixed = ""
  for piece in pieces {
    (plain, typed): (Char, Char) = match piece {
      :digit(value, is_devanagari) => {
        digit = "0123456789".char_list()[value]
        (digit, if is_devanagari { "०१२३४५६७८९".char_list()[value] } else { digit })
      }
      :point => ('.', '.')
      :space => (' ', ' ')
      :dash => ('-', '-')
      :letter => ('क', 'क')
    }

    western.push_char(plain)
    mixed.push_char(typed)
  }

  expect numbers_in(mixed) == numbers_in(western)
}

// A word, such as a decimal, is none.
fn numbers_in(line: Str) -> List<Size?> {
  tokens(line).map(found => if found is :number(value) { some(value) } else { none })
}

test "punctuation and spaces separate numbers" {
  line =
    each("12 0451", "12: 451", "१२-४५१।", "12. 451", "12,451", "\t12\u{a0}451 # a dog, 3 goats")
  expect tokens(line) == [:number(12), :number(451)]
}

test "keywords are found in any case and language, even with no space" {
  line = each("Ward 3", "WARD NO. 3", "वडा नं. ३", "वडा३", "\u{feff}वार्\u{200d}ड ३")
  expect tokens(line) == [:keyword(:ward), :number(3)]
}

test "a phrase keeps what its fillers say" {
  tokens: List<Token> = [:number(7), :keyword(:empty)]
  expect read("house no. 7 empty # no meter") == Phrase { tokens }
  expect read("7 empty: no") == Phrase { tokens, says_no: true }
  expect read("7 meter empty") == Phrase { tokens, mentions_meter: true }
}

expect read(each("7 मिटरमा", "7 Metres", "7 NEW one"))?.mentions_meter == true
expect read(each("7 new tenant", "7 new, one", "7 no one", "one"))?.mentions_meter == false

test "what isn't a whole number stays a word" {
  expect tokens("4521.6") == [:word("4521.6")]
  expect tokens("45o1?") == [:number(45), :word("o"), :number(1), :word("?")]
  expect tokens("9".repeat(30)) == [:word("9".repeat(30))]
  expect number(each("", "-5", "1 2", "1.0")) is none
}
