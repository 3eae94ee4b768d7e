import test_tabs { css, open_tab, role }
import ../helpers { april, enter, open_plan, saved_plan }
import ../rules/plan { Plan }

with test_tabs

// For each list, the button that opens an item, and one of that item's fields.
const items: List<(Text, Text)> = [("Edit Sale", "Lasts"), ("Edit Large, 1000 Mbps", "Commitment")]

fn item_count(plan: Plan) -> Int { plan.traffic.spikes.size + plan.offers.size }

type Meanwhile = nothing | something_else | changed | changed_back | removed

test "whatever another tab does meanwhile, each button does what it says" {
  set_time_limit(120s)
  (opener, field) = items[each(0..items.size)]
  meanwhile = Meanwhile.all[each(0..Meanwhile.all.size)]
  mine = open_plan(april())
  mine.click(opener)
  mine.type(field, "77")

  theirs = open_tab("/")
  match meanwhile {
    :nothing => {}
    :something_else => enter(theirs, "Size", "90")
    :changed | :changed_back => {
      theirs.click(opener)
      enter(theirs, field, "70")
      if meanwhile is :changed_back { theirs.click("Undo") }
    }
    :removed => {
      theirs.click(opener)
      theirs.click("Remove")
    }
  }

  is_gone = meanwhile is :changed | :removed
  buttons = mine.texts(css("dialog footer button"))
  expect buttons.join(", ") == if is_gone { "Cancel, Save as new" } else { "Remove, Cancel, Save" }
  expect mine.is_visible(role(:alert)) == is_gone and mine.value(field) == "77"

  before = item_count(saved_plan(mine))
  pressed = buttons[each(0, buttons.size - 1)]
  mine.click(pressed)
  expect item_count(saved_plan(mine)) - before == match pressed {
    "Remove" => -1
    "Save as new" => 1
    else => 0
  }
}
