// The last numbers that the owner agreed to replace. They're kept in the browser, for every tab.
import json
import ./rules/plan { Plan }

const key = "earlier"

// Returns false, and leaves the ones before them, if the browser won't keep them.
pub fn keep(numbers: Plan) -> Bool {
  claim if result { Storage.set(:local, key, json.encode(numbers)) returned true }

  Storage.set(:local, key, json.encode(numbers))
}
