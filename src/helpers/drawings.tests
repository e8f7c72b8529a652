// Reads a drawing back as a person would, by measuring it against its own labels.
import test_tabs { BrowserTab, css }

pub fn number(tab: BrowserTab, target: Str, attribute: Str) -> F64 {
  tab.attribute(target, attribute)?.to_float() else panic("{target} has no {attribute}")
}

pub fn points(text: Str) -> List<(F64, F64)> {
  text.words().list().filter_map(point => {
    (x, y) = point.cut(',')
    some((try x.to_float(), try y?.to_float()))
  })
}
