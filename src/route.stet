// Routes along great circles.

import ./position { Position }

// Every great circle through a point also goes through its opposite, and all are equally short.
pub data NoSingleRoute { start: Position, end: Position }

pub NoSingleRoute is Shown {
  fn text(self) -> Text {
    "{@start} and {@end} are opposite, so no single route joins them"
  }
}
