// What the scenes use to work the page, and to read it.
import test_tabs { BrowserTab, css }

// One of an element's coordinates in a chart, as a percentage from the top left.
pub fn coordinate(tab: BrowserTab, selector: Str, name: Str) -> F64 {
  text = tab.attribute(css(selector), name) else panic("it's drawn")
  text.strip_suffix("%")?.to_float() else panic("it's a percentage")
}
