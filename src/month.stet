// Months of the Bikram Sambat calendar. Rounds are monthly, so a month's length never matters.
import ./words { Token }

// A count of months, from the start of year 0.
pub data Month { count: Size }

pub Month is Shown {
  fn text(self) -> Text { "{@count / 12}-{(@count % 12 + 1).zero_pad(2)}" }
}

pub fn Month.next(self) -> Month { Month { count: @count + 1 } }

table number_of(name: Str) -> Int? {
  "baisakh" or "baishakh" or "वैशाख" or "बैशाख" or "बैसाख" => 1
  "jeth" or "jestha" or "जेठ" or "जेष्ठ" or "ज्येष्ठ" => 2
  "asar" or "ashadh" or "असार" or "आषाढ"       => 3
  "saun" or "shrawan" or "साउन" or "श्रावण"     => 4
  "bhadau" or "bhadra" or "भदौ" or "भाद्र"      => 5
  "asoj" or "ashwin" or "असोज" or "आश्विन"      => 6
  "kattik" or "kartik" or "कात्तिक" or "कार्तिक" => 7
  "mangsir" or "mansir" or "मंसिर" or "मङ्सिर"   => 8
  "pus" or "poush" or "पुस" or "पुष" or "पौष"    => 9
  "magh" or "माघ"                              => 10
  "phagun" or "falgun" or "फागुन" or "फाल्गुन"    => 11
  "chait" or "chaitra" or "चैत" or "चैत्र"        => 12
  else                                         => none
}

fn of(year: Int, number: Int) -> Month? {
  if 1000 <= year <= 9999 and 1 <= number <= 12 {
    Month { count: year * 12 + number - 1 }
  } else {
    none
  }
}

// Reads "2083 Poush" or "Poush 2083".
pub fn from_name(tokens: [Token]) -> Month? {
  match tokens {
    [:number(year), :word(name)] | [:word(name), :number(year)] => of(year, try number_of(name))
    else => none
  }
}

// Also reads "2083-09".
pub fn from_tokens(tokens: [Token]) -> Month? {
  if tokens is [:number(year), :number(number)] { of(year, number) } else { from_name(tokens) }
}

pub fn parse(text: Str) -> Month? { from_tokens(words.tokens(text)) }
