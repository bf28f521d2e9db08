// Plainer names for classes of Stet's look.

// This one hides an element in a phone's window. It has nothing to do with the setting Wide only.
pub const hidden_on_phones: HtmlName = "wide-only"
