// The code of a refusal that means the buyer hasn't confirmed things as they now stand. The page
// then shows them a new confirmation.
pub const ask_again: Str = "ask_again"
