// The symbols that hang below the boxes. Each is placed by the middle of its top edge.
import markup
import ./tree { Rule }

pub const height = 38

const all_shape = "M-20 36V18A20 18 0 0 1 20 18V36Z"
const any_shape = "M-22 38Q-22 10 0 0Q22 10 22 38Q0 28 -22 38Z"

pub fn gate(rule: Rule, x: Int, y: Int) -> Html {
  (shape, word) = match rule {
    :all_of => (all_shape, "ALL")
    :any_of => (any_shape, "ANY")
    :at_least(count) => (any_shape, "≥{count}")
  }

  symbol("gate", "<path d='{shape}'/><text y='26'>{word}</text>", x, y)
}

// A failure that's drawn in several places has a second ring.
pub fn failure(label: Str, is_repeated: Bool, x: Int, y: Int) -> Html {
  ring: Html = if is_repeated { "<circle class='ring' cy='19' r='22.5'/>" } else { "" }
  symbol("failure", "{ring}<circle class='disc' cy='19' r='19'/><text y='23'>{label}</text>", x, y)
}

pub fn triangle(label: Str, x: Int, y: Int) -> Html {
  symbol("triangle", "<path d='M0 0L23 36H-23Z'/><text y='31'>{label}</text>", x, y)
}

fn symbol(kind: Str, shapes: Html, x: Int, y: Int) -> Html {
  "<g class='{kind}' transform='translate({x} {y})'>{shapes}</g>"
}
