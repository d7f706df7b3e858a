import test_tabs { css, open_tab }

with test_tabs

test "the first park shows its signs, with tape on the words that break an order" {
  tab = open_tab("/")
  expect tab.texts(css("#sign-2 .word")).join(" ") == "PROHIBIT LENGTHY WORDS ON EVERY SIGN"
  expect tab.texts(css("#sign-1 .taped")) == ["ADJACENT", "LETTER"]
  expect tab.texts(css("#sign-2 .taped")) == ["PROHIBIT", "LENGTHY", "EVERY"]
  expect tab.texts(css("#sign-3 .taped")) == ["PLACARDS", "MENTION", "LETTERS"]
}

test "the picture shows each sign's paint and ground, and the paths between neighbors" {
  tab = open_tab("/")
  expect tab.texts(css(".paint-name")).map(name => name.lower_ascii()) == ["blue", "red", "yellow"]
  expect tab.attribute(css(".plot-pond"), "transform") == "translate(804.0 504.0)"
  first_path = tab.attribute(css(".footpath:has(+ .footpath) .gravel"), "d") else ""
  expect first_path.starts_with("M156.0 500.0C") and first_path.ends_with(" 480.0 236.0")
  expect tab.count(css(".footpath")) == 2
}
