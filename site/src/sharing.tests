import test_tabs { css }
import ./helpers { april, enter, open_plan, pick, share }

with test_tabs

test "a copied link opens the same bill in another browser" {
  mine = open_plan(april())
  theirs = share(mine)
  expect theirs.texts(css(".total")) == ["€400.00"]

  // The link is used up, so a reload doesn't put its numbers back.
  enter(theirs, "Speed", "100")
  theirs.reload()
  expect theirs.address() == "/" and theirs.texts(css(".total")) == ["€200.00"]
}

test "the download has every reading in time order, and one that's billed" {
  tab = open_plan(april())
  pick(tab, "Download the readings as CSV")
  [file] = tab.downloads() else panic("there should be one file")
  text = file.text()
  lines = text.lines()
  expect file.name == "readings-2027-04.csv" and lines.size == 8641
  expect lines[1] == "2027-04-01T00:00:00.000Z,30000,0,0,30000,727,covered"
  expect lines.count(line => line.ends_with("thrown_away")) == 432
  expect lines.filter(line => line.ends_with("billed"))
    == ["2027-04-18T23:30:00.000Z,30000,120000,0,150000,433,billed"]
}
