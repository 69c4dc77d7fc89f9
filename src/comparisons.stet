// The comparisons that matter to the business, and their answers for two values.
import ./number { Number }
import ./value { Numeral, Value }

// A symbol comes before any that's a prefix of it, so the first that matches is the right one.
pub table Operator | symbol: Str | if_below: Bool | if_equal: Bool | if_above: Bool {
  at_most          | "<="        | true           | true           | false
  at_least         | ">="        | false          | true           | true
  equal            | "=="        | false          | true           | false
  unequal          | "!="        | true           | false          | true
  below            | "<"         | true           | false          | false
  above            | ">"         | false          | false          | true
}

pub type Operand = threshold(Numeral) | column(Text)

// What a field is compared with, as in ">= 10000" or "<= credit_limit".
pub data Comparison { operator: Operator, operand: Operand }

pub Comparison is FromText {
  misfit = "must be one of < <= == != >= > and then a number or a column"

  fn read(text: Str) -> Comparison? {
    operator = try Operator.all.first_where(each => text.trim().starts_with(each.symbol))
    rest = text.trim().trim_prefix(operator.symbol).trim()
    if rest.is_empty() { return none }
    threshold = Numeral.parse(rest) catch _ {
      return Comparison { operator, operand: :column(rest) }
    }

    Comparison { operator, operand: :threshold(threshold) }
  }
}

pub Comparison is Shown {
  fn text(self) -> Text {
    match @operand {
      :threshold(numeral) => "{@operator.symbol} {numeral.text}"
      :column(name) => "{@operator.symbol} {name}"
    }
  }
}

// Sets the infinities on either side of the numbers. A rejected value can't be compared.
fn rank(value: Value) -> Int? {
  match value {
    :verbatim(_) | :finite(_) => 0
    :infinite(is_negative) => if is_negative { -1 } else { 1 }
    :rejected => none
  }
}

fn is_below(left: Value, right: Value) -> Bool? {
  if left.number() is some(a) and right.number() is some(b) { return a.is_below(b) }
  (try rank(left)) < (try rank(right))
}

pub fn Operator.answer(self, left: Value, right: Value) -> Bool? {
  claim (result is none) == (left is :rejected or right is :rejected)
  claim if left.number() is some(a) and right.number() is some(b) {
    result == match self {
      :below => a.is_below(b)
      :at_most => a.is_below(b) or a == b
      :equal => a == b
      :unequal => a != b
      :at_least => b.is_below(a) or a == b
      :above => b.is_below(a)
    }
  }

  if try is_below(left, right) { return @if_below }
  if try is_below(right, left) { @if_above } else { @if_equal }
}

// The same for two numbers, which always have an answer.
pub fn Operator.compare(self, left: Number, right: Number) -> Bool {
  claim @answer(:finite(left), :finite(right)) == result

  if left.is_below(right) {
    @if_below
  } else if right.is_below(left) {
    @if_above
  } else {
    @if_equal
  }
}
