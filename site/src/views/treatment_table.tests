import test_tabs { css, open_tab }

test "treatments with 14 to 21 plots are all counted at the smallest reference's 12"
    with test_tabs {
  tab = open_tab("/")
  tab.click("Treatments")
  expect tab.has_text(css("thead"), "Native species in 12 plots")
  expect tab.texts(css("tbody tr")) == [
    "Fresh topsoil 2015 14 32.2 33.0 77.4% 58.5% 2.2%",
    "Compost 2016 15 29.6 34.4 63.2% 41.2% 24.0%",
    "Stored topsoil 2016 and 2020 20 26.3 34.3 59.4% 39.7% 12.4%",
    "Ripped only 2015 and 2019 21 21.4 34.4 31.5% 16.0% 7.5%",
  ]
}

test "a treatment that wasn't surveyed is left out, and doesn't bring the others to no plots"
    with test_tabs {
  tab = open_tab("/")
  tab.click("Treatments")
  tab.click("2020")
  expect tab.has_text(css("thead"), "Native species in 6 plots")
  expect tab.count(css("tbody tr")) == 3
  expect tab.texts(css("tbody tr")) == [
    "Fresh topsoil 2015 and 2017 12 23.3 30.0 49.8% 39.1% 10.0%",
    "Compost 2016 6 22.0 29.0 42.3% 26.1% 16.5%",
    "Ripped only 2019 6 9.0 29.0 3.7% 1.6% 10.6%",
  ]
}
