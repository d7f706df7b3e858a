import test_tabs { css, open_tab }
import ../helpers { tray }

with test_tabs

test "a hint gives advice first, and then the passed wording a word at a time" {
  tab = open_tab("/")
  tab.click("Sign 2")
  tab.click("Hint")
  expect tab.has_text(css("#hint"), "Three synonyms") and not tab.has_text(css("#hint"), "BAN")
  tab.click("Peek at a wording that I’ve passed")
  expect tab.texts(css("#passed")) == ["BAN ···· ····· ·· ··· ····"]
  for _ in 0..5 { tab.click("Show another word") }
  expect tab.texts(css("#passed")) == ["BAN LONG WORDS ON ANY SIGN"]
  expect not tab.is_visible("Show another word")
}

test "one sign's hint gives nothing away about the next" {
  tab = open_tab("/")
  tab.click("Hint")
  tab.click("Peek at a wording that I’ve passed")
  expect tab.count(css("#hint")) == 1
  tab.click(each("Sign 2", "Duck Pond"))
  expect tab.count(css("#hint")) == 0
}

test "each sign has its own advice" {
  (sign, advice) = each(("Sign 1", "Press a word that has tape"), ("Sign 3", "has to obey itself"))
  tab = open_tab("/")
  tab.click(sign)
  tab.click("Hint")
  expect tab.has_text(css("#hint"), advice)
}

test "the last sign's hint doesn't promise that synonyms will do" {
  tab = open_tab("/")
  tab.click("The Royal Park")
  tab.click("Sign 6")
  tab.click("Change may")
  expect tray(tab) == "can"
  tab.click(css(".offer", text: "can"))
  expect tab.texts(css("#citations li")).has("CAN offends sign 5: it has the letter A.")

  tab.click("Hint")
  expect not tab.has_text(css("#hint"), "synonyms will settle")
  expect tab.has_text(css("#hint"), "“May”")
}
