import ../helpers { april, with_window }

test "a link gives back the plan that went into it" (plan: Plan) {
  expect plan_in(fragment_for(plan)) == plan
}

test "a link that's cut short, or breaks a limit, isn't read" {
  expect plan_in(fragment_for(april()).first_bytes(200)) is none
  stalled = json.encode(april()).replace(`"speed":400`, `"speed":0`)
  expect plan_in("plan={codec.base64_url(stalled)}") is none
}

test "a link whose window opens and closes at the same time isn't read" {
  text = json.encode(with_window(april(), "22:00", "06:00"))
  expect plan_in("plan={codec.base64_url(text)}") is not none
  expect plan_in("plan={codec.base64_url(text.replace(`"closes":360`, `"closes":1320`))}") is none
}
