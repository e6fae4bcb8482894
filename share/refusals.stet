// The code of a refusal that the page answers by asking the foreman.
pub const new_notes_need_consent = "new-notes-need-consent"
