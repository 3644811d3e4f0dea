// Runs of keys for `press_keys`, named for what they do. Each begins in week 1, on Monday.
// In The Usual Week. The first leaves those two petty in week 3, with the wheel on Thursday.
pub const leave_cleo_and_fitz = "a b e right right right w d f b w"
pub const win_usual_week = "{leave_cleo_and_fitz} f c w"

// The same win, but it turns the wheel after the first week has passed.
pub const win_as_in_readme = "a b e w right right right d f b w f c w"

// In week 3 Dev promises, and Fitz will be left alone unless he does too.
pub const strand_fitz = "a b e w left f b c w d"
pub const break_usual_week = "{strand_fitz} w"

// One promise a week leaves the game unfinished in week 4.
pub const pass_par = "a w b w e w"

pub const win_long_grudge = "left left e a w e a w left left c d f b w c f b w"

// In baaaaa. The late win takes a week more than par.
pub const win_five_on_one = "a c d e w b f w"
pub const win_five_on_one_late = "c w a d e w b f w"

// In BCDEAa, where that's par.
pub const win_in_six_weeks = "a w a f w right right b c w b c w right right d e w d e w"
