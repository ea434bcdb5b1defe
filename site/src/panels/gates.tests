import test_tabs { css, open_tab, wait }

with test_tabs

test "opening a third patch closes the one that has been open longest" {
  tab = open_tab("/")
  tab.click("Dunes")
  expect tab.texts(css(".gates .state")) == ["Resting", "Open", "Resting", "Resting", "Open"]
  tab.click("Ant bank")
  expect tab.texts(css(".gates .state")) == ["Open", "Resting", "Resting", "Resting", "Open"]
  expect tab.count(css(".ground.open")) == 2 and tab.count(css(".open.ant_bank, .open.dunes")) == 2
}

test "the last patch stays open, and the page says why" {
  tab = open_tab("/")
  tab.click("Sheep walk")
  expect tab.attribute("Sheep walk", "aria-pressed") == "true"
  expect tab.is_visible("The parents need somewhere to dig. Open another patch first.")
}

test "each patch says what a trip would find, which falls as it wears out" {
  tab = open_tab("/")
  tab.set_frame_rate(4)
  expect tab.texts(css(".beakful"))
    == ["6 ant grubs", "3 leatherjackets", "4 dung grubs", "2 chafer grubs", "5 wireworms"]
  expect tab.count(css(".sheep_walk .buried")) == 9

  tab.click("Begin")
  wait(30s)
  expect tab.texts(css(".beakful"))[1] == "2 leatherjackets"
  expect tab.texts(css(".gates .state"))[1] == "Worn out"
  expect tab.attribute(css(".worn .meter span"), "style") == "width: 40%;"
  expect tab.count(css(".sheep_walk .buried")) == 0
}
