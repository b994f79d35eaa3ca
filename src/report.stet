// The wording of what the commands print.
import ./records { Value }

pub fn record(key: Str, value: Value) -> Text {
  if value is :absent { "{key} is absent\n" } else { "{key} = {value}\n" }
}

pub fn receipt(id: Int, results: [(Text, Value)]) -> Text {
  var text = ""
  for (key, value) in results { text.add(record(key, value)) }
  text.add("committed #{id}\n")
  text
}
