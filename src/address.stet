import smtp { Address }

// Reads a mail address, with its domain in lower case so that one mailbox has one spelling. The
// part before the @ keeps its case, since only its own mail server knows whether that matters.
pub fn parse(text: Str) -> Address? {
  (name, domain) = text.cut_last('@')
  Address.parse("{name}@{(try domain).lower_ascii()}")
}

expect parse("Ann.Lee@TV.Example")?.as_str() == "Ann.Lee@tv.example"

test "only one plain address is accepted" {
  text = each(
    "",
    "ann",
    "ann@",
    "@tv.example",
    "ann@tv.example, bob@tv.example",
    "Ann <ann@tv.example>",
    "ann@tv.example\r\nBcc: eve",
  )
  expect parse(text) is none
}
