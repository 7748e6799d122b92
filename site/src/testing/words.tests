// What the page says, where the tests of more than one screen look for it.

pub const ferry = "The Last Ferry Is at Four"
pub const widow = "The Pilot’s Widow"

// These are the boxes of those works' free copies. The omnibus has Low Water too.
pub const ferry_hardback = "Take this copy: Hardback, 2016, at Saltgate"
pub const ferry_paperback = "Take this copy: Paperback, 2017, at Central"
pub const widow_paperback = "Take this copy: Paperback, 2004, at Millbrook"
pub const omnibus = "Take this copy: Paperback, 2008, at Central, Inside The Tide Office Omnibus"

pub const one_volume = "1 work in 1 volume, from 1 branch."
pub const loss_notice = "Your saved lists couldn’t be read, so you’re starting afresh."

pub fn spare_notice(title: Str) -> Text {
  "Another volume on your pickup list covers {title}, so the copy that you chose is left out."
}

pub fn at_home_notice(title: Str) -> Text {
  "You have {title} at home, so the copy that you chose is left out."
}
