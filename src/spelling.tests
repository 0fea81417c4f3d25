test "case and apostrophes don't make another town" {
  for (one, other) in [
    ("Кам'янське", "кам’янське"),
    ("Кам'янське", "КАМʼЯНСЬКЕ"),
    ("Ізмаїл", "іЗМАЇЛ"),
    ("Łódź", "ŁÓDŹ"),
    ("Βόλος", "ΒΌΛΟΣ"),
    ("Diyarbakır", "DİYARBAKIR"),
    ("Gießen", "GIEẞEN"),
  ] {
    expect town_key(one) == town_key(other)
  }
}

test "any other difference does" {
  for (one, other) in [
    ("Кам'янське", "Камянське"),
    ("Кам'янське", "Кам`янське"),
    ("Кам'янське", "Кам‘янське"),
    ("Кам'янське", "Кам''янське"),
    ("Ізмаїл", "Ізмаіл"),
    ("Ізмаїл", "Ізмаі\u{308}л"),
    ("Суми", "Cуми"),  // This C is Latin.
    ("Gießen", "GIESSEN"),
    ("Кривий-Ріг", "Кривий_Ріг"),
  ] {
    expect town_key(one) != town_key(other)
  }
}

test "every letter is one with its other cases, and with no other letter" {
  for code in 0..=0x10ffff {
    letter = Char.of(u32(code)) else continue
    expect plain(unicode.upper_char(letter)) == plain(letter)
    expect plain(unicode.lower_char(letter)) == plain(letter)
    if not "’ʼıİ".char_list().has(letter) {
      expect unicode.fold_char(plain(letter)) == unicode.fold_char(letter)
    }
  }
}
