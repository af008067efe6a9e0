// Searching for laptops, on the bench list and on Laptops.
import text_search
import extra/data_table { Query }
import ../share/spelling { in_capitals }

pub type Search { words: List<Text> }

// It's spelled as at check-in, so the text that a laptop was entered with finds it.
pub fn Search.new(typed: Str) -> Search {
  Search { words: Query { search: in_capitals(typed) }.search_words() }
}

pub fn Search.finds(self, serial: Str, model: Str, crate: Str) -> Bool {
  if @words.is_empty() { return true }

  // A model's name, or an older record, isn't saved with that spelling.
  text = text_search.fold(in_capitals("{serial} {model} {crate}"))
  @words.all(word => text.contains(word))
}
