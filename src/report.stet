// Words the shop's records for the terminal.
import unicode
import ./shop { Shop }

fn table_or(if_empty: Str, heading: [Str], rows: [List<Text>]) -> Text {
  if rows.is_empty() { return "{if_empty}\n" }
  unicode.format_table([heading.map(title => "{title}")] + rows, [])
}

pub fn models(shop: Shop) -> Text {
  rows: List<List<Text>> = shop.models.map(model => [model.name, "{model.parts.size}"])
  table_or("No models are described.", ["MODEL", "PARTS"], rows)
}
