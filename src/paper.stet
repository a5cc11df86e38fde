// The measurements of a page, which is A4 in landscape, at 96 pixels to the inch.
import markup
import ./branches { max_columns }
import ./lettering { Paragraph, Style, drawn_name }
import ./tree { Tree }

pub const width = 1123
pub const height = 794
pub const column_width = 146
pub const gap = 8                                          // Between panels.
pub const content_width = max_columns * column_width + 21  // With room for two gaps.
pub const margin = (width - content_width) / 2
pub const key_height = 62
const folio_width = 280  // Beside the title, for the page number.

// A part of a page, drawn with its top left corner at 0, 0.
pub data Figure { width: Int, height: Int, markup: Html }

pub fn title(tree: Tree) -> Paragraph {
  Style.title.wrap(drawn_name(tree, tree.top()), content_width - folio_width)
}

pub fn body_top(tree: Tree) -> Int { 42 + title(tree).height() }

// The height that's free between the title and the key.
pub fn body_height(tree: Tree) -> Int { height - body_top(tree) - key_height }
