// Finds what the treasurer has to be warned of: lines that reach no account, and lost headings.
import ./month { Month }
import ./placing
import ./register { Address, Household }
import ./round { Line, Round, Stray }

spec fn has_account(address: Address, month: Month, households: [Household]) -> Bool {
  any household in households {
    household.address == address and household.opened.count < month.count
  }
}

spec fn lacks_account(line: Line, typed: Round, households: [Household]) -> Bool {
  any address: Address {
    placing.is_filed(line, address, typed) and not has_account(address, typed.month, households)
  }
}

// Every line of the round that reaches no account, in the order typed.
pub fn left_out(households: [Household], typed: Round) -> List<Stray> {
  proved require households.all_distinct(household => household.address)
  claim every stray in typed.strays { result.has(stray) }
  claim every address: Address {
    every line: Line {
      if placing.is_filed(line, address, typed)
          and not has_account(address, typed.month, households) {
        placing.is_named(line, result)
      }
    }
  }

  // A line that does reach an account isn't named.
  claim every stray in result {
    typed.strays.has(stray) or lacks_account(stray.line, typed, households)
  }

  is_open_at =
    Map.of(households, household => (household.address, household.is_open_in(typed.month)))
  prove every address: Address {
    (is_open_at.get(address) == true) == has_account(address, typed.month, households)
  }

  var strays = copy typed.strays
  house_lines = typed.house_lines()
  for at, (address, line) in house_lines {
    invariant every pair in house_lines[..at] {
      is_open_at.get(pair.0) == true or placing.is_named(pair.1, strays)
    }

    problem: round.Problem = match is_open_at.get(address) {
      some(true) => continue
      some(false) => :not_open_yet
      none => :unknown_house
    }

    strays.push(Stray { line, problem })
  }

  strays.sort_by(stray => stray.line.number)
  strays
}

// Each typed line is blank or a heading, or is named as left out, or is filed for an open household
// of the ward whose heading it's under.
pub proof fn no_line_is_lost(households: [Household], text: Str) {
  require households.all_distinct(household => household.address)

  claim if round.parse(text) returns typed
      and round.understand(text) returns lines
      and left_out(households, typed) returns strays {
    every at, next in lines {
      next.meaning is :blank | :month(_) | :ward(_)
        or placing.is_named(next.line, strays)
        or (placing.address_at(at, lines) is some(address)
          and placing.is_filed(next.line, address, typed)
          and has_account(address, typed.month, households))
    }
  }
}

spec fn is_billed(ward: Size, month: Month, households: [Household]) -> Bool {
  any household in households {
    household.address.ward == ward and household.opened.count < month.count
  }
}

// The wards that have someone to bill and no heading in the round, in walking order. A heading that
// was lost would have sent their readings to the ward before.
pub fn wards_without_heading(households: [Household], typed: Round) -> List<Size> {
  claim result.all_distinct(ward => ward)
  claim every ward: Size {
    result.has(ward)
      == (not typed.nobody_went()
        and not typed.wards.has(ward)
        and is_billed(ward, typed.month, households))
  }

  if typed.nobody_went() { return [] }
  var wards = Set<Size>()
  for household in households {
    ward = household.address.ward
    if household.is_open_in(typed.month) and not typed.wards.has(ward) { wards.add(ward) }
  }

  wards.keys()
}

// However a heading was lost, its ward is named if it has someone to bill. No other ward is, and
// none is if nobody went.
pub proof fn no_ward_is_lost(households: [Household], text: Str, ward: Size) {
  claim if round.parse(text) returns typed
      and round.understand(text) returns lines
      and wards_without_heading(households, typed) returns named {
    named.has(ward)
      == (not placing.has_heading(ward, lines)
        and (any next in lines { next.meaning is not :blank | :month(_) })
        and is_billed(ward, typed.month, households))
  }
}
