// The wording of what the commands print.
import ./records { Value }

pub fn record(key: Str, value: Value) -> Text {
  if value is :absent { "{key} is absent\n" } else { "{key} = {value}\n" }
}
