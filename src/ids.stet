// The names that callers give to plans, add-ons, customers and resources.

// An id goes in a path as it is, so it has no character that would need escaping there.
pub type Id = Text where is_id(it), "must be 1 to 64 letters, digits, hyphens or underscores"

fn is_id(text: Str) -> Bool {
  1 <= text.size <= 64
    and text.bytes.all(byte => byte.is_letter() or byte.is_digit() or byte is '-' | '_')
}

expect is_id("Pro_2-eu") and is_id("x".repeat(64))
expect not is_id(each("", "a/b", "..", "a b", "é")) and not is_id("x".repeat(65))
