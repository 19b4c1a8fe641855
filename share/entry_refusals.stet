// The code of the refusal for an entry that has already been saved, just as it's now sent. The page
// takes that one for a success.
pub const already_saved = "same-entry"
