// The tables that the commands print.
import unicode
import ./catalog { Catalog }
import ./stock { Stock }

pub fn counts(goods: Catalog, stock: Stock) -> Text {
  var rows: List<List<Text>> = [["Item", "In stock"]]
  for item in goods.items { rows.push([item, "{stock.count(item)}"]) }
  unicode.format_table(rows, [:left, :right])
}
