import ../rules/offer { ExcessPrice, Offer, Price }
import ../rules/units { Mbps, Name }
import ../state
import ../words
import ./editor { Editor }
import ./controls { Field }

pub view OfferEditor(original: Offer?, on.close) {
  var is_full = false

  fn save(
    supplier: Name,
    commitment: Mbps,
    fee: Price,
    excess_price: ExcessPrice,
    setup_fee: Price?,
  ) {
    offer = Offer { supplier, commitment, fee, excess_price, setup_fee: setup_fee else 0.00 }
    if state.put_offer(original, offer) { on.close() } else { @is_full = true }
  }

  fn remove() {
    if original is some(offer) { state.remove_offer(offer) }
    on.close()
  }

  // allow(unchecked-edit): a save only replaces an item that still equals `original`.
  <Editor
    noun="offer"
    is_new={original is none}
    is_outdated={original is some(offer) and not state.offers.has(offer)}
    is_full={@is_full}
    on.submit={save(form)}
    on.remove={remove()}
    on.close={on.close()}
  >
    <div>
      <label>"Supplier" <input required name="supplier" value={original?.supplier}/></label>
    </div>
    <Field label="Commitment" unit="Mbps">
      <input required inputmode="numeric" name="commitment" value={original?.commitment}/>
    </Field>
    <Field label="Price of the commitment" unit="€ a month">
      <input required inputmode="decimal" name="fee" value={original?.fee}/>
    </Field>
    <Field label="Excess price" unit="€ per Mbps">
      <input
        required
        inputmode="decimal"
        name="excess_price"
        value={original.map(it => words.plain_price(it.excess_price))}
      />
    </Field>
    <Field label="Setup fee" unit="€ once">
      <input inputmode="decimal" name="setup_fee" placeholder="0.00" value={original?.setup_fee}/>
    </Field>
  </Editor>
}
