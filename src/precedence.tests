import ./meaning { replaced }
import ./round { said }

test "several lines about one house come to the same thing in either order" {
  (first, second, outcome): (Str, Str, Visit) = each(
    ("12 locked", "12 4521", :seen(:reading(4521), false)),
    ("12 4521", "१२ ४५२१", :seen(:reading(4521), false)),
    ("12 4521", "12 4531", :conflicting),
    ("12 4521", "12 4531?", :conflicting),
    ("12 4521", "12 4531 confirmed", :seen(:reading(4531), true)),
    ("12 4521 confirmed", "12 4531 confirmed", :conflicting),
    ("12 replaced 4600 0 15", "12 15 confirmed", :garbled_replacement),
    ("12 replaced", "12 replaced 4600 0 15 confirmed", replaced(true)),
  )
  expect said("{first}\n{second}") == outcome
  expect said("{second}\n{first}") == outcome
}

test "a line counts however many come before it" {
  agreeing = "12 4521\n".repeat(each(2, 3, 50))
  expect said(agreeing) == :seen(:reading(4521), false)
  expect said("{agreeing}12 4531") == :conflicting
  expect said("{agreeing}12 4531 confirmed") == :seen(:reading(4531), true)
  expect said("{agreeing}12 replaced") == :garbled_replacement
}
