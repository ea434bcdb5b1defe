import test_tabs { BrowserTab, becomes_true, css }
import ../playing { open_game }

with test_tabs

fn style_of(tab: BrowserTab, selector: Str) -> Text {
  tab.attribute(css(selector), "style") else panic("it has no style")
}

test "each chick gapes as loudly as it begs, and the grub flies to the one that's chosen" {
  tab = open_game()
  expect tab.texts(css(".noise")) == ["Noise 38", "Noise 38", "Noise 54", "Noise 54"]
  expect style_of(tab, ".jago .nestling").contains("--noise: 0.38;")
  expect style_of(tab, ".tegen .nestling").contains("--noise: 0.54;")
  expect style_of(tab, ".place.tegen").contains("translate(504px")

  // Tegen's 54 in third place counts for 594, which beats 570 for a 38 at the front.
  tab.click("Begin")
  expect becomes_true(2s, () => tab.count(css(".morsel")) == 1)
  expect style_of(tab, ".morsel").contains("--x: 504px;")
  expect tab.texts(css(".eaten")) == ["0 grubs", "0 grubs", "1 grub", "0 grubs"]
  expect tab.count(css(".carried")) == 2
}
