import ../rules/offer { ExcessPrice, Offer, Price }
import ../rules/units { Mbps, Name }
import ../state
import ../words
import ./editor { Editor, item_edit }
import ./controls { Field }

pub view OfferEditor(original: Offer?, on.close) {
  live item =
    item_edit(original, state.offers, on.remove: state.remove_offer(value), on.close: on.close())

  fn save(
    supplier: Name,
    commitment: Mbps,
    fee: Price,
    excess_price: ExcessPrice,
    setup_fee: Price?,
  ) {
    offer = Offer { supplier, commitment, fee, excess_price, setup_fee: setup_fee else 0.00 }
    @item.finish_saving(state.put_offer(original, offer))
  }

  // allow(unchecked-edit): a save only replaces an item that still equals `original`.
  <Editor noun="offer" item={@item} on.submit={save(form)}>
    <div>
      <label>"Supplier" <input required name="supplier" value={original?.supplier}/></label>
    </div>
    <Field label="Commitment" unit="Mbps">
      <input required inputmode="numeric" name="commitment" value={original?.commitment}/>
    </Field>
    <Field label="Price of the commitment" unit="€ a month">
      <input required inputmode="decimal" name="fee" value={original?.fee}/>
    </Field>
    <Field label="Excess price" unit="€ per Mbps">
      <input
        required
        inputmode="decimal"
        name="excess_price"
        value={original.map(it => words.plain_price(it.excess_price))}
      />
    </Field>
    <Field label="Setup fee" unit="€ once">
      <input inputmode="decimal" name="setup_fee" placeholder="0.00" value={original?.setup_fee}/>
    </Field>
  </Editor>
}
