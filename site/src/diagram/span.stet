// Lays some numbers evenly along a line, which may run down the page or across it.

// `first` is at `start`, and `last` is `length` further on. `ticks` are the numbers to label.
pub data Span { first: Int, last: Int, start: F64 = 0.0, length: F64, ticks: List<Int> = [] }

pub fn Span.with_ticks(self, step: Int) -> Span {
  lowest = @first.ceil_div(step) * step
  Span { ..self, ticks: List.filled_by((@last - lowest) / step + 1, i => lowest + i * step) }
}

pub fn Span.place(self, amount: F64) -> F64 {
  @start + @length * (amount - F64(@first)) / F64(@last - @first)
}

// The first of 1, 2, 5, 10, 20, 50 and so on that's at least `number`.
pub fn round_up(number: Int) -> Int {
  var power = 1
  while 5 * power < number { power *= 10 }
  if number <= power { power } else if number <= 2 * power { 2 * power } else { 5 * power }
}
