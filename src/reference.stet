// The company's own name for an account, a territory or an order. It goes in paths as it is.
pub type Reference = Text
  where is_reference(it), "must be 1 to 64 letters, digits, hyphens or underscores"

fn is_reference(text: Str) -> Bool {
  1 <= text.size <= 64 and text.bytes.all(b => b.is_letter() or b.is_digit() or b is '-' | '_')
}
