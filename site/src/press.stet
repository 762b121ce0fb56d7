// A click or a tap first ends the entry that she was typing, and only then does its own work. That
// can take away what the page said about the entry, before she has seen it.

pub type BadNews = loss | refusal(notice: Text)

// What came of the entry that has ended since the pointer last went down.
var latest: BadNews? = none

pub fn begin() { @latest = none }

pub fn note(news: BadNews?) { @latest = news }

// A key's click has a count of 0. It ends no entry, since the focus had already left the field.
pub fn bad_news_from(click: PointerEvent) -> BadNews? {
  if click.click_count > 0 { @latest } else { none }
}
