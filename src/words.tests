test "a number reads the same whichever script each digit is in" (value: u32, scripts: u16) {
  var typed = ""
  for at, digit in "{value}".char_list() {
    is_devanagari = ((scripts >> at) & 1) == 1
    typed.push_char(if is_devanagari { "०१२३४५६७८९".char_list()[Int(digit) - 48] } else { digit })
  }

  expect tokens(typed) == [:number(value)]
  expect number(" {typed} ") == value
}

test "punctuation and spaces separate numbers" {
  line =
    each("12 0451", "12: 451", "१२-४५१।", "12. 451", "12,451", "\t12\u{a0}451 # a dog, 3 goats")
  expect tokens(line) == [:number(12), :number(451)]
}

test "keywords are found in any case and language, even with no space" {
  line = each("Ward 3", "WARD NO. 3", "वडा नं. ३", "वडा३", "\u{feff}वार्\u{200d}ड ३")
  expect tokens(line) == [:keyword(:ward), :number(3)]
}

test "what isn't a whole number stays a word" {
  expect tokens("4521.6") == [:word("4521.6")]
  expect tokens("45o1?") == [:number(45), :word("o"), :number(1), :word("?")]
  expect tokens("9".repeat(30)) == [:word("9".repeat(30))]
  expect number(each("", "-5", "1 2", "1.0")) is none
}
