import test_tabs { css, open_tab }
import ../steps { figures, make_tries }

test "the order that the cupboard shows agrees with its answers" with test_tabs {
  tab = open_tab("/")
  make_tries(tab, "K1 B11")
  expect tab.texts(css("#square-10-0")) == ["<"] and tab.texts(css("#square-1-10")) == [">"]
  tab.click("How it works")
  marks = tab.texts(css(".line-up text"))
  expect Set.of(marks).size == 24
  sizes = ["K", "1", "B", "11"].filter_map(mark => marks.find(mark)).map(place => place / 2)
  expect sizes[0] < sizes[1] and sizes[2] > sizes[3]

  // The keys don't play behind the dialog.
  tab.press("5")
  tab.click("Back to the bowls")
  expect figures(tab)[0] == "2"
}

test "the help explains playing on, the notebook, help and comparing" with test_tabs {
  tab = open_tab("/")
  tab.click("How it works")
  for phrase in ["Play on from here", "up to 20 finished games", "had help", "where they part"] {
    expect tab.has_text(css(".help"), phrase)
  }
}

test "the help explains the slider, striking out, and which tries have to stay" with test_tabs {
  tab = open_tab("/")
  tab.click("How it works")
  for phrase in ["top of the window", "Strike out this try", "rival’s first,", "try differently"] {
    expect tab.has_text(css(".help"), phrase)
  }
}
