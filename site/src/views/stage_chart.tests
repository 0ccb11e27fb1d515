import test_tabs { BrowserTab, css }
import ../browsing { enter_stage, open_staging }
import ../charts/tracing { heights_at }

with test_tabs

// The loads at which something begins and ends on the screen, to the nearest 10 kW.
fn drawn_at(tab: BrowserTab, selector: Str) -> List<F64> {
  (chart, box) = (tab.bounding_box(css("#ladder svg")), tab.bounding_box(css(selector)))
  [box.x, box.x + box.width].map(x => ((x - chart.x) / chart.width * 120.0).round() * 10.0)
}

test "the stages and their deadband are drawn over the log's hours" {
  tab = open_staging(".lHaalHll.")
  expect tab.texts(css("#ladder li")) == ["Stage 1: CH-1", "Stage 2: CH-1 + CH-2"]
  expect tab.texts(css("#ladder .ruler span")).last() == "1,200"
  expect drawn_at(tab, "#ladder .deadband") == [550.0, 650.0]
  expect drawn_at(tab, "#ladder li:first-child i") == [0.0, 650.0]
  expect drawn_at(tab, "#ladder li:last-child i") == [550.0, 1200.0]

  columns = tab.attribute(css("#ladder path"), "d") else panic("it's drawn")
  expect tab.texts(css("#ladder .level")) == ["0", "1"]
  expect heights_at(columns, 628.5 / 1200.0, 60.0) == [0, 30]
}

test "a stage that's far above every load is said to be off the chart, and all of it fits a phone" {
  tab = open_staging(".lHaalHll.")
  enter_stage(tab, 3, "CH-1 CH-2", up: "100000", down: "90000")
  tab.click("Replay this table")
  expect tab.texts(css("#ladder li"))[2] == "Stage 3: CH-1 + CH-2, off the chart"
  tab.resize(360, 740)
  expect not tab.overflows_horizontally(css("html"))
}
