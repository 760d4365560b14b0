import smtp

// A mail address that can be compared, which smtp's can't. Its domain is in lower case. The part
// before the @ keeps its case, since only its own mail server knows whether that matters.
pub type Address { spelling: Text }

pub Address is Equal

pub Address is Shown {
  fn text(self) -> Text { @spelling }
}

pub Address is FromText {
  misfit = "must be a mail address"

  fn read(text: Str) -> Address? {
    (name, domain) = text.cut_last('@')
    checked = try smtp.Address.parse("{name}@{(try domain).lower_ascii()}")
    Address { spelling: checked.as_str() }
  }
}

// Addresses are one person's if they differ only in letter case, anywhere.
pub spec fn Address.is_same_person(self, other: Address) -> Bool {
  @spelling.size == other.spelling.size and every i in 0..@spelling.size {
    @spelling.bytes[i].lower_ascii() == other.spelling.bytes[i].lower_ascii()
  }
}

pub fn Address.domain(self) -> Str {
  @spelling.cut_last('@').1 else panic("`read` checked the address")
}

pub fn Address.to_smtp(self) -> smtp.Address {
  smtp.Address.parse(@spelling) else panic("`read` checked the address")
}

expect Address.read("Ann.Lee@TV.Example")?.text() == "Ann.Lee@tv.example"

test "only one plain address is accepted" {
  text = each(
    "",
    "ann",
    "ann@",
    "@tv.example",
    "zoë@tv.example",
    "ann@télé.example",
    "ann@tv.example, bob@tv.example",
    "Ann <ann@tv.example>",
    "ann@tv.example\r\nBcc: eve",
  )
  expect Address.read(text) is none
}
