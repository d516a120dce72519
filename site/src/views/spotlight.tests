import test_tabs { BrowserTab, css, open_tab }
import ../reading { box }

with test_tabs

fn numbers(tab: BrowserTab, selector: Str, names: [Str]) -> List<Text> {
  names.map(name => tab.attribute(css(selector), name) else "")
}

fn is_lit(tab: BrowserTab, attribute: Str) -> Bool {
  tab.count(css(".highlights [{attribute}]")) == 1
}

test "the totals on each side of the selected frame are lit, and so is its count" {
  tab = open_tab("/")
  tab.click(box(0, 4, 0))
  expect tab.count(css(".highlights rect")) == 3
  expect [`data-total="0-3"`, `data-total="0-5"`, `data-count="4"`].all(spot => is_lit(tab, spot))
}

test "a hint rings the frames of its sum, and lights only that sum's evidence" {
  tab = open_tab("/?sheet=flood-4")
  tab.click("Hint")
  expect tab.count(css(".ring")) == 0
  tab.click("Show me how")
  expect tab.is_visible("Pip's frames 1 to 3 scored 59.")
  expect numbers(tab, ".ring", ["x", "y", "width", "height"]) == ["126", "218", "300", "104"]
  expect tab.count(css(".highlights rect")) == 1 and is_lit(tab, `data-total="1-2"`)
}
