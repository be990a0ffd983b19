import test_tabs { css }
import ../helpers { open_on }
import ../playing { following_the_rain, without_water }

with test_tabs

test "the register is empty until the first calves, and then names their mothers" {
  tab = open_on(following_the_rain(3))
  tab.click("Register")
  expect tab.is_visible("Nothing is written here yet. The first calves are due in March.")
  tab.press("escape")
  tab.press("n")
  tab.click("Register")
  expect tab.texts(css(".stats > div"))[0] == "Zebras 15 10 at first + 5 born − 0 left"
  expect tab.texts(css("tbody tr")) == [
    "Early March, year 1 Zebras Zawadi Born to Amani",
    "Early March, year 1 Zebras Jelani Born to Zuri",
    "Early March, year 1 Zebras Dalila Born to Neema",
    "Early March, year 1 Zebras Hasina Born to Imani",
    "Early March, year 1 Zebras Faraji Born to Asha",
  ]
}

test "a calf that leaves is listed with its mother, and the latest entries come first" {
  tab = open_on(without_water(19))
  tab.click("Register")
  expect tab.texts(css(".stats > div"))[2] == "Gazelles 5 10 at first + 0 born − 5 left"
  gazelles =
    tab.texts(css("tbody tr")).filter_map(row => row.cut_text(" Gazelles ").1.map(rest => "{rest}"))
  expect gazelles == [
    "Waridi Left the reserve",
    "Johari Left with its mother, Waridi",
    "Almasi Left the reserve",
    "Juma Left the reserve",
    "Asali Left the reserve",
  ]
}
