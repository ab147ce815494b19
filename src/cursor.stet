// What the gardener is looking at. keys.stet moves it, and view.stet draws it.

pub type Page = beds | schedule | lamps

pub data Cursor {
  page: Page = :beds,
  bed: Size = 0,
  lamp: Size = 0,
  // Whether b was pressed on that lamp in dark hours, until those end or another is chosen.
  is_refused: Bool = false,
}
