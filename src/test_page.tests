// What the scenes use to work the page, and to read it.
import test_tabs { BrowserTab, css }
import server/scenarios { TestClient }

// One of an element's coordinates in a chart, as a percentage from the top left.
pub fn coordinate(tab: BrowserTab, selector: Str, name: Str) -> F64 {
  text = tab.attribute(css(selector), name) else panic("it's drawn")
  text.strip_suffix("%")?.to_float() else panic("it's a percentage")
}

// The ways to stay on a mooring's sheet, or to leave it and come back.
pub type Visit = stay | reload | back | new_tab

pub fn Visit.pay(self, edit tab: BrowserTab, crew: TestClient, mooring_id: Str) {
  match self {
    :stay => {}
    :reload => tab.reload()
    :back => {
      tab.click("Logbook")
      tab.back()
    }
    :new_tab => {
      tab.close()
      tab = crew.open_tab("/moorings/{mooring_id}/inspect")
    }
  }
}
