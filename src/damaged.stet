// Why some bytes couldn't be read as a scan.
pub type Damaged =
  | not_a_scan
  | bad_checksum  // It was changed or cut short after it was written.
  | malformed     // The checksum is right, so whatever wrote it broke the format's rules.

Damaged is Shown {
  fn text(self) -> Text {
    match self {
      :not_a_scan => "this isn't a packed depth scan, or it's from a later version"
      :bad_checksum => "the scan was damaged or cut short"
      :malformed => "the scan breaks the rules of its format"
    }
  }
}
