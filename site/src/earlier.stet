// The last numbers that the owner agreed to replace. They're kept in the browser, for every tab.
import json
import storage
import ./rules/plan { Plan }
import ./state

const key = "earlier"

// This only reads. A slot holds on to a value that it couldn't save, which would hide the kept one.
live store = storage.slot(key, state.example_plan)

pub live are_kept = @store.found is not none

pub fn numbers() -> Plan? {
  @store.read_again()
  @store.found
}

// Returns false, and leaves the ones before them, if the browser won't keep them.
pub fn keep(replaced: Plan) -> Bool {
  claim if result {
    Storage.set(:local, key, json.encode(replaced)) returned true
  }

  Storage.set(:local, key, json.encode(replaced))
}
