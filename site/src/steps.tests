// Steps that the page tests share.
import test_tabs { BrowserTab, open_tab }

pub fn add_names(tab: BrowserTab, field: Str, names: [Str]) {
  for name in names {
    tab.type(field, name)
    tab.press("enter")
  }
}

pub fn set_up(priorities: [Str], members: [Str]) -> BrowserTab {
  tab = open_tab("/")
  add_names(tab, "New priority", priorities)
  add_names(tab, "New member", members)
  tab
}
