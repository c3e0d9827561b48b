// Where each line of a round has to go. Only claims use this.
import ./account { Maximum }
import ./register { Address }
import ./round { Entry, Line, Round, Stray, Understood }

// The ward of the nearest heading above a line. A line that wasn't understood may be a mistyped
// heading, and a house's line may hide one, so no ward reaches past those.
pub spec fn ward_over(at: Int, lines: [Understood]) -> Size? {
  decreases at

  above = lines.get(at - 1) else return none
  match above.meaning {
    :ward(number) => number
    :unknown | :visit(_, _, true) => none
    else => ward_over(at - 1, lines)
  }
}

pub spec fn has_heading(ward: Size, lines: [Understood]) -> Bool {
  any next in lines { next.meaning == :ward(ward) }
}

// The house that a line is about.
pub spec fn address_at(at: Int, lines: [Understood]) -> Address? {
  ward = try ward_over(at, lines)
  match (try lines.get(at)).meaning {
    :visit(house, _, _) | :maximum(house, _) | :vacancy(house) => Address { ward, house }
    else => none
  }
}

// What the lines above `end` say of a visit to this house, in the order typed.
pub spec fn entries_for(address: Address, end: Int, lines: [Understood]) -> [Entry] {
  decreases end

  last = lines.get(end - 1) else return []
  earlier = entries_for(address, end - 1, lines)
  if last.meaning is :visit(_, visit, _) and address_at(end - 1, lines) == address {
    earlier + [Entry { line: last.line, visit }]
  } else {
    earlier
  }
}

// The first maximum that the lines above `end` give this house.
pub spec fn maximum_for(address: Address, end: Int, lines: [Understood]) -> Maximum? {
  decreases end

  last = try lines.get(end - 1)
  if maximum_for(address, end - 1, lines) is some(first) { return first }
  if last.meaning is :maximum(_, maximum) and address_at(end - 1, lines) == address {
    maximum
  } else {
    none
  }
}

// The lines above `end` that mark this house empty, in the order typed.
pub spec fn vacancies_for(address: Address, end: Int, lines: [Understood]) -> [Line] {
  decreases end

  last = lines.get(end - 1) else return []
  earlier = vacancies_for(address, end - 1, lines)
  if last.meaning is :vacancy(_) and address_at(end - 1, lines) == address {
    earlier + [last.line]
  } else {
    earlier
  }
}

// The lines above `end` that can't be given to a house, in the order typed.
pub spec fn strays_in(end: Int, lines: [Understood]) -> [Stray] {
  decreases end

  last = lines.get(end - 1) else return []
  earlier = strays_in(end - 1, lines)
  problem: round.Problem = match (last.meaning, address_at(end - 1, lines)) {
    (:unknown | :only_fillers, _) => :not_understood
    (:visit(_, _, _) | :maximum(_, _) | :vacancy(_), none) => :no_ward
    (:maximum(_, maximum), some(address)) if maximum_for(address, end, lines) != maximum =>
      :second_maximum
    else => return earlier
  }

  earlier + [Stray { line: last.line, problem }]
}

// Whether the round has this line under this house.
pub spec fn is_filed(line: Line, address: Address, typed: Round) -> Bool {
  (typed.entries.get(address) is some(entries) and any entry in entries { entry.line == line })
    or (typed.declarations.get(address) is some(declared) and declared.lines.has(line))
    or (typed.vacancies.get(address) is some(vacancies) and vacancies.has(line))
}

pub spec fn is_named(line: Line, strays: [Stray]) -> Bool {
  any stray in strays { stray.line == line }
}

// Whether a line is blank or a heading, is under its own house, or is named as a stray.
pub spec fn is_placed(at: Int, lines: [Understood], typed: Round) -> Bool {
  next = lines.get(at) else return false
  next.meaning is :blank | :month(_) | :ward(_)
    or is_named(next.line, typed.strays)
    or (address_at(at, lines) is some(address) and is_filed(next.line, address, typed))
}

// Whether each house has just what the lines above `end` give it.
pub spec fn has_own_lines(typed: Round, end: Int, lines: [Understood]) -> Bool {
  every address: Address {
    (typed.entries.get(address) else []) == entries_for(address, end, lines)
      and typed.declarations.get(address)?.maximum == maximum_for(address, end, lines)
      and (typed.vacancies.get(address) else []) == vacancies_for(address, end, lines)
      and typed.vacancies.has(address) == not vacancies_for(address, end, lines).is_empty()
  }
}
