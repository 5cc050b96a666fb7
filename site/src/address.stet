// A puzzle is named by its level and number, and the page's address says which one is open.
import router

import ./setter { Level }

pub type HerdNumber = Int where 1 <= it <= 999_999

pub data HerdId { level: Level, number: HerdNumber }

pub const first_herd = HerdId { level: :stroll, number: 1 }

pub fn HerdId.title(self) -> Text { "{@level.label} {@number}" }

pub fn HerdId.href(self) -> Href { "?level={@level.name}&herd={@number}" }

// Returns none past either end of the level.
pub fn HerdId.plus(self, offset: Int) -> HerdId? {
  HerdId { level: @level, number: try HerdNumber.of(@number + offset) }
}

pub fn parse(level: Str?, number: Str?) -> HerdId? {
  claim never panics

  // The words in a herd's link lead back to that herd.
  claim every herd: HerdId {
    if level == herd.level.name and number == "{herd.number}" { result == herd }
  }

  HerdId {
    level: try Level.from_name(try level),
    number: try HerdNumber.of(try (try number).to_int()),
  }
}

// The herd that has this title, if any does.
pub fn titled(title: Str) -> HerdId? {
  (label, number) = title.cut(' ')
  parse(label.lower_ascii(), number)
}

pub live requested = parse(router.query("level"), router.query("herd"))
