// The limits that the whole package shares.

// The most languages in a model.
pub const max_languages = 11

// The most bytes in a conversation. A hundred times this fits in an Int, as a percentage needs.
pub const max_size = 1 << 56
