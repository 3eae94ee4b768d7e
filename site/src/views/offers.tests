import test_tabs { BrowserTab, css, open_tab, role }
import ../helpers { april, cells, enter, open_plan, saved_plan, share, wait_for_other_tabs }
import ../rules/offer { FineEuros }
import ../rules/plan { Plan, example }

with test_tabs

fn fill_in(tab: BrowserTab, commitment: Str, fee: Str) {
  tab.type("Supplier", "New")
  tab.type("Commitment", commitment)
  tab.type("Price of the commitment", fee)
  tab.type("Excess price", "0.35")
}

test "each offer's bill is worked out, cheapest first" {
  tab = open_plan(april())
  expect cells(tab, "#offers", 1) == ["Medium Cheapest", "Large", "Small"]
  expect cells(tab, "#offers", 2) == ["300 Mbps", "1,000 Mbps", "100 Mbps"]
  expect cells(tab, "#offers", 3) == ["€200.00", "€450.00", "€100.00"]
  expect cells(tab, "#offers", 4)
    == ["200 × €1.00 = €200.00", "0 × €0.50 = €0.00", "400 × €2.00 = €800.00"]
  expect cells(tab, "#offers", 5) == ["€400.00", "€450.00", "€900.00"]
}

test "a new offer that's cheaper is picked" {
  tab = open_plan(april())
  tab.click("Add offer")
  fill_in(tab, "400", "310.50")
  tab.click("Save")
  expect tab.texts(css(".advice h2")) == ["Commit to 400 Mbps with New"]
  expect cells(tab, "#offers", 5) == ["€345.50", "€400.00", "€450.00", "€900.00"]
}

test "an offer that's half filled, wrong or canceled isn't added" {
  tab = open_plan(april())
  tab.click("Add offer")
  for (commitment, fee) in [("400", ""), ("400", "-1"), ("lots", "10")] {
    fill_in(tab, commitment, fee)
    tab.click("Save")
    expect tab.is_visible("New offer")
  }

  tab.click("Cancel")
  expect cells(tab, "#offers", 1).size == 3
  tab.click("Add offer")
  expect tab.value("Supplier") == ""
}

test "an offer is edited in place, and a removal can be undone" {
  tab = open_plan(april())
  tab.click("Edit Large, 1000 Mbps")
  enter(tab, "Price of the commitment", "399.99")
  expect cells(tab, "#offers", 5) == ["€399.99", "€400.00", "€900.00"]
  tab.click("Edit Large, 1000 Mbps")
  tab.click("Remove")
  expect cells(tab, "#offers", 1) == ["Medium Cheapest", "Small"]
  tab.click("Undo")
  expect cells(tab, "#offers", 1) == ["Large Cheapest", "Medium", "Small"]
}

test "a list that another tab has filled takes no more" {
  first = open_plan(Plan { ..april(), offers: List.filled(19, april().offers[0]) })
  second = open_tab("/")
  for tab in [first, second] {
    tab.click("Add offer")
    fill_in(tab, "400", "10")
  }

  first.click("Save")
  wait_for_other_tabs()
  second.click("Save")
  expect first.is_disabled("Add offer") and cells(first, "#offers", 1).size == 20
  expect second.texts(role(:alert)) == ["There's no room for another offer. Remove one first."]
}

test "an offer that's refused says why, beside the field" {
  (label, typed, told) = each(
    ("Supplier", " ", "Enter a short name."),
    ("Commitment", "400001", "Enter a whole number from 0 to 400,000."),
    ("Commitment", "lots", "Enter a whole number."),
    ("Price of the commitment", "-0.01", "Enter a price from 0 to 1,000,000."),
    ("Setup fee", "-0.01", "Enter a price from 0 to 1,000,000."),
    ("Setup fee", "0.005", "Enter a plain number such as 1.50, with at most 2 decimal places."),
    ("Excess price", "1000000.01", "Enter a price from 0 to 1,000,000."),
    ("Excess price", "1000000.0001", "Enter a price from 0 to 1,000,000."),
    ("Excess price", "-0.0001", "Enter a price from 0 to 1,000,000."),
    (
      "Excess price",
      "0.08505",
      "Enter a plain number such as 1.5000, with at most 4 decimal places.",
    ),
    (
      "Price of the commitment",
      "200.005",
      "Enter a plain number such as 1.50, with at most 2 decimal places.",
    ),
  )
  tab = open_plan(april())
  tab.click("Edit Large, 1000 Mbps")
  enter(tab, label, typed)
  expect tab.texts(css(".field-error")) == [told] and tab.is_focused(label)
  expect tab.value(label) == typed and saved_plan(tab) == april()
}

test "an offer that's saved untouched is the same offer" {
  tab = open_plan(april())
  tab.click("Edit Large, 1000 Mbps")
  tab.click("Save")
  expect not tab.is_visible("Edit offer") and saved_plan(tab) == april()
}

test "each refusal is drawn under its own field" {
  tab = open_plan(april())
  tab.click("Add offer")
  tab.type("Setup fee", "-1")
  tab.click("Save")
  fields = tab.bounding_boxes(css("dialog label"))
  refusals = tab.bounding_boxes(css(".field-error"))
  expect refusals.size == 5
  for at, field in fields {
    expect refusals[at].x == field.x and 0.0 <= refusals[at].y - field.y - field.height < 12.0
  }
}

test "saving an offer that another tab has changed keeps both" {
  first = open_plan(april())
  second = open_tab("/")
  for tab in [first, second] { tab.click("Edit Large, 1000 Mbps") }
  enter(first, "Price of the commitment", "460")
  enter(second, "Price of the commitment", "470")
  expect saved_plan(first).offers.map(it => it.fee.units) == [10_000, 20_000, 46_000, 47_000]
}

test "the browser asks before a reload loses an offer that isn't saved" {
  tab = open_plan(april())
  tab.click("Add offer")
  fill_in(tab, "400", "310.50")
  tab.reload()
  expect tab.browser_messages() == ["Leave site?"]
}

test "an excess price in parts of a cent is billed, saved and shared" {
  mine = open_plan(april())
  mine.click("Edit Medium, 300 Mbps")
  enter(mine, "Excess price", "0.085")
  expect mine.texts(css(".total")) == ["€217.00"]
  mine.reload()
  for tab in [mine, share(mine)] {
    expect cells(tab, "#offers", 4)
      == ["200 × €0.085 = €17.00", "0 × €0.50 = €0.00", "400 × €2.00 = €800.00"]
    expect tab.texts(css(".total")) == ["€217.00"]
  }
}

test "half a cent of excess rounds up, and less rounds down" {
  tab = open_plan(april())
  tab.click("Edit Medium, 300 Mbps")
  tab.type("Commitment", "499")
  enter(tab, "Excess price", "0.005")
  expect tab.texts(css(".total")) == ["€200.01"]
    and cells(tab, "#offers", 4)[0] == "1 × €0.005 = €0.01"
  tab.click("Edit Medium, 499 Mbps")
  enter(tab, "Excess price", "0.0049")
  expect tab.texts(css(".total")) == ["€200.00"]
    and cells(tab, "#offers", 4)[0] == "1 × €0.0049 = €0.00"
}

test "the dialog shows an excess price with the decimals that it needs, and saves it unchanged" {
  price = each("2.00", "1.085", "1234.5678")
  var plan = april()
  plan.offers[1].excess_price = FineEuros.read(price) else panic("that's a price")

  // In German, a point can mark thousands.
  tab = open_plan(plan, language: each("en-IE", "de"))
  tab.click("Edit Medium, 300 Mbps")
  expect tab.value("Excess price") == price
  tab.click("Save")
  expect tab.texts(css(".field-error")) == [] and saved_plan(tab) == plan
}

test "a setup fee counts in the total and in the range, and a blank one is nothing" {
  tab = open_plan(april())
  tab.click("Edit Medium, 300 Mbps")
  enter(tab, "Setup fee", "50.01")
  expect cells(tab, "#offers", 1) == ["Large Cheapest", "Medium", "Small"]
  expect cells(tab, "#offers", 5) == ["€450.00", "€400.00", "€900.00"]
  expect cells(tab, "#offers", 6) == ["€0.00", "€50.01", "€0.00"]
  expect cells(tab, "#offers", 7) == ["€450.00", "€450.01", "€900.00"]
  expect tab.texts(css(".leeway"))
    == ["The cheapest offer holds from 0% below the billed reading to at least twice it."]

  tab.click("Edit Medium, 300 Mbps")
  enter(tab, "Setup fee", "")
  expect saved_plan(tab) == april()
}

test "each offer's total is in sight on a small laptop" {
  tab = open_plan(example(april().traffic.term.first))
  tab.resize(1060, 800)
  (panel, total) =
    (tab.bounding_box(css("#offers")), tab.bounding_boxes(css("#offers td strong"))[0])
  expect total.x + total.width < panel.x + panel.width
}
