// Types for the generated inputs that several subjects use.

pub type Store = north | south
pub type Sku = mug | tea | set | card

// Each product that uses stock, with the mugs and the teas that are in it.
pub const recipes: [(Sku, [Int; 2]); 3] = [(:mug, [1, 0]), (:tea, [0, 1]), (:set, [1, 2])]

pub type Few = Int where 1 <= it <= 4
pub type Line = (Sku, Few)
pub type Stocked = Int where 1 <= it <= 40
pub type Lost = Int where 0 <= it <= 20
pub type Calls = Int where 0 <= it <= 3
pub type Status = Int where 200 <= it <= 599

pub type Value = absent | null | whole(Int) | huge | fraction | word | list | object

// The member of a JSON object that has this value, with a comma before it.
pub fn Value.as_member(self, name: Str) -> Text {
  text: Text = match self {
    :absent => return ""
    :null => "null"
    :whole(number) => "{number}"
    :huge => "9".repeat(400)
    :fraction => "1.5e999"
    :word => `"unlimited"`
    :list => "[true]"
    :object => `{"left":null}`
  }

  ",\"{name}\":{text}"
}
