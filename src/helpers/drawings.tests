// Reads a drawing back as a person would, by measuring it against its own labels.
import test_tabs { BrowserTab, css }

pub fn number(tab: BrowserTab, target: Str, attribute: Str) -> F64 {
  tab.attribute(target, attribute)?.to_float() else panic("{target} has no {attribute}")
}

pub fn points(text: Str) -> List<(F64, F64)> {
  text.words().list().filter_map(point => {
    (x, y) = point.cut(',')
    some((try x.to_float(), try y?.to_float()))
  })
}

// `scale` is "depth" or "age", here and below.
pub fn labels(tab: BrowserTab, scale: Str) -> List<Text> {
  tab.texts(css(".{scale}-labels text:not(.heading)"))
}

pub fn label_place(tab: BrowserTab, scale: Str, label: Str, along: Str = "y") -> F64 {
  number(tab, css(".{scale}-labels text", text: label), along)
}

// The depth or the age at a coordinate, on the straight line through two of the scale's labels.
pub fn reading(tab: BrowserTab, scale: Str, at: F64, by_labels: [Str], along: Str = "y") -> F64 {
  [(first, start), (second, end)] = by_labels.map(
    label => (
      label.replace(",", "").to_float() else panic("not a number"),
      label_place(tab, scale, label, along),
    )
  ) else panic("it takes two labels")

  first + (at - start) / (end - start) * (second - first)
}

pub fn rounded(amount: F64) -> Int { amount.round().to_int() else panic("{amount} isn't finite") }
