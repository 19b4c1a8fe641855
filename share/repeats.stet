// The code of the refusal for an entry that has already been saved, just as it's now sent.
pub const same_entry = "same-entry"
