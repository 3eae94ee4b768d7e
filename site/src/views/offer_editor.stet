import ../rules/offer { Offer, Price }
import ../rules/units { Mbps, Name }
import ../state
import ./editor { Editor }
import ./controls { Field }

pub view OfferEditor(original: Offer?, on.close) {
  var supplier: Name? = original?.supplier
  var commitment: Mbps? = original?.commitment
  var fee: Price? = original?.fee
  var excess_price: Price? = original?.excess_price
  var is_full = false

  fn entered() -> Offer? {
    Offer {
      supplier: try @supplier,
      commitment: try @commitment,
      fee: try @fee,
      excess_price: try @excess_price,
    }
  }

  fn save() {
    offer = entered() else return
    if state.put_offer(original, offer) { on.close() } else { @is_full = true }
  }

  fn remove() {
    if original is some(offer) { state.remove_offer(offer) }
    on.close()
  }

  <Editor
    noun="offer"
    is_new={original is none}
    is_full={@is_full}
    on.save={save()}
    on.remove={remove()}
    on.close={on.close()}
  >
    <label>"Supplier" <input required value={edit @supplier}/></label>
    <Field label="Commitment" unit="Mbps">
      <input required inputmode="numeric" value={edit @commitment}/>
    </Field>
    <Field label="Price of the commitment" unit="€ a month">
      <input required inputmode="decimal" value={edit @fee}/>
    </Field>
    <Field label="Excess price" unit="€ per Mbps">
      <input required inputmode="decimal" value={edit @excess_price}/>
    </Field>
  </Editor>
}
