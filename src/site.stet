// The two sites that the shop sells on. *The shop* always means the business that runs this
// program. A `Storefront` is the client for one site's API. `store` appears only where that API,
// the catalog or the command line has the word, and is a site's name, such as "north".
pub table Site | label: Str {
  a            | "A"
  b            | "B"
}
