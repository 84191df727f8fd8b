// The wording of a mail about bottles.
import ./notice { Notice }
import ./state { Bottle }
import ./window { Window }

// The news about one bottle, and the line that `describe` gives it.
pub data Entry { notice: Notice, line: Text }

pub fn describe(bottle: Bottle, window: Window, cellar: Str) -> Text {
  wine = "{bottle.producer} {bottle.wine.vintage} ({bottle.wine.style.name.replace("_", " ")})"
  "{wine} in {cellar}: opens {window.opens_on}, closes {window.closes_on}"
}

table phrase(news: Notice) -> Str {
  :ready   => "ready to drink"
  :closing => "to drink soon"
  :past    => "past the window"
}

// As in "12 bottles ready to drink", or none if there aren't any.
fn heading(entries: [Entry], news: Notice) -> Text? {
  count = entries.count(entry => entry.notice == news)
  if count == 0 { none } else { "{count.with_noun("bottle", "bottles")} {phrase(news)}" }
}

pub fn subject(entries: [Entry]) -> Text {
  Notice.all.filter_map(news => heading(entries, news)).join(", ")
}

pub fn body(entries: [Entry]) -> Text {
  sections = Notice.all.filter_map(news => {
    var section = "{try heading(entries, news)}:\n", counts = Map<Text, Int>()
    for entry in entries {
      if entry.notice == news { counts.increment(entry.line) }
    }

    for line, count in counts { section.add("  {count} x {line}\n") }
    section
  })

  sections.join("\n")
}
