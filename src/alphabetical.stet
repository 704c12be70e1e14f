// The order of names, for both parts and the owners of cars.
import unicode
import extra/text_order

// Case makes no difference. Two names that only differ in their accents tie.
pub fn sort_key(name: Str) -> Text { text_order.sort_key(unicode.name_key(name)) }
