// The CSV files that many tests need.
import ./register { Household }
import ./sheet { Invalid }

pub const register_heading = "ward,house,name,digits,max,opened,reading\n"
pub const tariff_heading = "from,minimum,above,rate\n"
pub const receipts_heading = "receipt,month,ward,house,amount\n"

// A whole tariff file, with the prices that README.md shows.
pub const two_bands = tariff_heading + "2083-07,100,20,8\n2083-07,100,50,10.50\n"

// The households of a register with these rows.
pub fn households_of(rows: Str) -> List<Household> { register.parse(register_heading + rows) }

// The line and the message with which a file is refused.
pub fn complaint<T>(parse: fn() -> T fails Invalid) -> Text {
  _ = parse() catch e { return "{e.line}: {e.message}" }
  "none"
}
