import test_tabs { BrowserTab, css }
import ./helpers { caption, open_with }

with test_tabs

fn radii(tab: BrowserTab) -> List<Text?> {
  List.filled_by(tab.count(css(".ring")), i => {
    tab.attribute(css(".stage > .ring:nth-of-type({i + 1})"), "r")
  })
}

// A square letter with a kink in its top.
fn letter(x: Int, size: Int) -> Text { "M{x} 0 l{size / 2} 1 l{size / 2} -1 v{size} h-{size} Z" }

// These are 900 wide, which is drawn at its own size.
test "the rings are smaller on a wordmark with small letters" {
  tab = open_with("{letter(0, 90)} {letter(810, 90)}")
  expect radii(tab) == ["6", "6"]
  tab.click("KELVIT")
  expect radii(tab).all(it => it == "13")
}

test "a small letter beside a large one has a smaller ring, which can still be pointed at" {
  tab = open_with("{letter(0, 200)} {letter(870, 30)}")
  expect radii(tab) == ["4", "13"]
  tab.hover(css(`.ring[r="4"]`))
  expect tab.texts(caption) == ["Joint 7"]
}
