// The two storefronts.
pub table Site | label: Str {
  a            | "A"
  b            | "B"
}
