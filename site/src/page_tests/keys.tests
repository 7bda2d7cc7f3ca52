// Playing by the keys, and the help that lists them.
import test_tabs { BrowserTab, css }
import ./helpers { advice, blank_map, drawn_map, open_game, places, press_all }

with test_tabs

test "a snapshot can be moved, turned and pinned with the keys" {
  tab = open_game()
  tab.click("Snapshot 5")
  press_all(tab, "left left up right down t t t enter")
  expect places(tab)[4] == "On C3"
  expect tab.texts(css("#map-in-words")) == [
    "5 by 5 squares, with B2 windmill, C2 crops, D2 roofs, B3 woods, C3 woods, D3 roofs, B4 water and C4 water.",
  ]
  press_all(tab, "[ p")
  expect places(tab)[4] == "1 place"
}

test "the snapshots go round, and a whole flight can be played with two keys" {
  tab = open_game()
  press_all(tab, "] ]")
  expect advice(tab).starts_with("Snapshot 1 ")
  press_all(tab, "[ [")
  for _ in 0..6 { press_all(tab, "n p") }
  expect advice(tab).starts_with("A perfect survey!")
}

test "the help dialog keeps the keys from the game until it's closed" {
  tab = open_game()
  tab.click("How to play")
  expect tab.has_text(css("dialog"), "it’s never mirrored")
  press_all(tab, "n p escape")
  expect tab.count(css("dialog")) == 0 and drawn_map(tab) == blank_map
}

test "the keys are listed in a window that's narrow or zoomed in" {
  tab = open_game()
  tab.resize(640, 400)
  tab.press_in("How to play", "enter")
  expect tab.texts(css("dialog summary")) == ["If you’re stuck", "Keys"]
}

fn whole_help(tab: BrowserTab, width: Int) -> List<Text> {
  tab.resize(width, 800)
  tab.click("How to play")
  for part in tab.texts(css("dialog summary")) { tab.press_in(css("summary", text: part), "enter") }
  expect not tab.overflows_horizontally(css("dialog"))
  help = tab.texts(css("dialog"))
  tab.press("escape")
  help
}

test "the help says the same at any width" {
  tab = open_game()
  widest = whole_help(tab, 1920)
  expect widest[0].contains("Pin, unpin or paint")
  for width in [340, 640, 1024] { expect whole_help(tab, width) == widest }
}

test "the help explains crosses and trials, lists their keys, and has only curly apostrophes" {
  help = whole_help(open_game(), 1024)[0]
  for words in ["Cross off", "Restore", "Suppose", "Keep", "Drop", "Rule out"] {
    expect help.cut_text("If you’re stuck").0.contains(words)
  }

  for label in [
    "Cross off or restore",
    "Keep the trial",
    "Rule out the supposed",
    "Drop the trial",
  ] {
    expect help.contains(label)
  }

  expect not help.contains("'")
}
