// The names that administrators give to inboxes and fields.

pub type Name = Text where is_name(it), "must be 1 to 64 lower-case letters, digits, _ or -"

fn is_name(text: Str) -> Bool {
  1 <= text.size <= 64 and text.bytes.all(byte => byte is 'a'..='z' | '0'..='9' | '_' | '-')
}

expect is_name("billing_eu-2") and is_name("a".repeat(64))
expect ["", "Billing", "a/b", "..", "é", "a".repeat(65)].all(text => not is_name(text))
