import smtp

// A mail address as it's written in mail: the domain is in lower case, and the part before the @
// keeps its case. `==` compares that spelling, so tell people apart by `person`.
pub type Address { spelling: Text }

pub Address is Equal

pub Address is Shown {
  fn text(self) -> Text { @spelling }
}

pub Address is FromText {
  misfit = "must be a mail address"

  fn read(text: Str) -> Address? {
    (name, domain) = text.cut_last('@')
    checked = try smtp.Address.parse("{name}@{(try domain).lower_ascii()}")
    Address { spelling: checked.as_str() }
  }
}

// Addresses are one person's if they differ only in letter case, anywhere.
pub spec fn Address.is_same_person(self, other: Address) -> Bool {
  @spelling.lower_ascii() == other.spelling.lower_ascii()
}

// A key that's the same for all of one person's spellings.
pub fn Address.person(self) -> Text { @spelling.lower_ascii() }

pub fn Address.domain(self) -> Str {
  @spelling.cut_last('@').1 else panic("`read` checked the address")
}

pub fn Address.to_smtp(self) -> smtp.Address {
  smtp.Address.parse(@spelling) else panic("`read` checked the address")
}

expect Address.read("Ann.Lee@TV.Example")?.text() == "Ann.Lee@tv.example"

test "only one plain address is accepted" {
  text = each(
    "",
    "ann",
    "ann@",
    "@tv.example",
    "zoë@tv.example",
    "ann@télé.example",
    "ann@tv.example, bob@tv.example",
    "Ann <ann@tv.example>",
    "ann@tv.example\r\nBcc: eve",
  )
  expect Address.read(text) is none
}
