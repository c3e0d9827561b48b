fn shown(text: Str) -> Text { parse(text).map(month => "{month}") else "none" }

expect shown(each("2083-09", "2083/9", "२०८३-०९", "2083 Poush", "पुस २०८३")) == "2083-09"
expect shown(each("", "2083", "83-09", "20833-09", "2083-00", "2083-13", "2083 May")) == "none"
expect parse("2083 Chait")?.next() == parse("2084 Baisakh")

test "each month's name has its number" {
  names = each(
    "Baisakh Jestha Ashadh Shrawan Bhadra Ashwin Kartik Mangsir Poush Magh Falgun Chaitra",
    "Baishakh Jeth Asar Saun Bhadau Asoj Kattik Mansir Pus Magh Phagun Chait",
    "वैशाख जेठ असार साउन भदौ असोज कात्तिक मंसिर पुस माघ फागुन चैत",
    "बैशाख जेष्ठ आषाढ श्रावण भाद्र आश्विन कार्तिक मङ्सिर पौष माघ फाल्गुन चैत्र",
  )
  for at, name in names.words().list() {
    expect shown("2083 {name}") == "2083-{(at + 1).zero_pad(2)}"
  }
}
