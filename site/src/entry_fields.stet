// The fields that the forms for money share.
import editing { Draft }
import time { Date }
import ../../share/currencies { Currency }

pub view AmountField(
  label: Str,
  currency: Currency,
  edit amount: Draft<Text>,
  is_first: Bool = false,
) {
  <div>
    <label>
      {label}
      <span class="input amount">
        <input
          aria-label={label}
          value={edit @amount}
          inputmode="decimal"
          autocomplete="off"
          autofocus={is_first}
          required
        />
        <span class="muted">{currency.code}</span>
      </span>
    </label>
  </div>
}

pub view DateField(edit date: Draft<Date>) {
  <div><label>"Date" <input type="date" value={edit @date} required/></label></div>
}
