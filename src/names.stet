// What people call a product, a rack, a queue or a rule.
pub type Name = Text where 1 <= it.char_count() <= 100, "must have 1 to 100 characters"
