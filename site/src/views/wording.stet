// The words in which the page describes a volume, a wait or a trip.
import ../rules/catalog { Edition, Volume, Work }
import ../rules/choices { Reason }

// Where a reader has a volume, and so each work inside it.
pub table Held | label: Str {
  at_home      | "At home"
  in_bag       | "In your bag"
}

pub fn wait(days: Int) -> Text {
  match days {
    0 => "Available now"
    1 => "Likely tomorrow"
    else => "About {days} days"
  }
}

pub fn whereabouts(volume: Volume) -> Text {
  state = match volume.whereabouts {
    :on_shelf if volume.reservations == 0 => "On the shelf"
    :on_shelf => "Reserved"
    :on_loan(0) => "Due today"
    :on_loan(days) if days < 0 => "{Int(days).abs().with_noun("day", "days")} overdue"
    :on_loan(days) => "Due in {Int(days).with_noun("day", "days")}"
  }

  if volume.reservations == 0 { return state }
  "{state}, {Int(volume.reservations).with_noun("reader", "readers")} ahead"
}

pub fn format(edition: Edition) -> Text {
  if edition.language == :english { return edition.format.label }
  "{edition.language.label} {edition.format.label.lower_ascii()}"
}

pub fn format_and_year(edition: Edition) -> Text { "{format(edition)}, {edition.year}" }

// A reader has to be told when the title on the spine isn't the one that they looked up.
pub fn other_title(edition: Edition, work: Work) -> Text? {
  if edition.is_omnibus() { return "Inside {edition.title}" }
  if edition.title != work.title { return "As {edition.title}" }
  none
}

pub fn left_out(title: Str, reason: Reason) -> Text {
  because = match reason {
    :work_is_at_home => "You have {title} at home"
    :copy_is_spare => "Another volume on your pickup list covers {title}"
  }

  "{because}, so the copy that you chose is left out."
}

pub fn trip(works: Int, volumes: Int, stops: Int) -> Text {
  load = "{works.with_noun("work", "works")} in {volumes.with_noun("volume", "volumes")}"
  "{load}, from {stops.with_noun("branch", "branches")}."
}

pub fn have_read(in_bag: Int, at_home: Int) -> Text {
  place = if at_home == 0 {
    "in my bag"
  } else if in_bag == 0 {
    "at home"
  } else {
    "in my bag and at home"
  }

  "I’ve read the {(in_bag + at_home).with_noun("work", "works")} {place}"
}
