// Which of the page's screens is open.
pub table Screen | label: Str {
  queue          | "Queue"
  mappings       | "Mapping table"
  questions      | "Questions"
  abbreviations  | "Abbreviations"
  catalog        | "Catalog"
}

pub var current = Screen.queue

pub fn open(screen: Screen) { @current = screen }
