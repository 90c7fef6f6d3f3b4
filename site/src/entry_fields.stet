// The fields that the forms for money share.
import editing { Draft }
import time { Date }
import ../../share/book { Sharers, TravelerId }
import ../../share/currencies { Currency }
import ../../src/trips { TripView }
import ./people { HeadcountMark }

pub view AmountField(
  label: Str,
  currency: Currency,
  edit amount: Draft<Text>,
  is_first: Bool = false,
  is_required: Bool = true,
) {
  <div>
    <label>
      {label}
      <span class="input amount">
        <input
          aria-label={label}
          value={edit @amount}
          inputmode="decimal"
          autocomplete="off"
          autofocus={is_first}
          required={is_required}
        />
        <span class="muted">{currency.code}</span>
      </span>
    </label>
  </div>
}

pub view DateField(edit date: Draft<Date>) {
  <div><label>"Date" <input type="date" value={edit @date} required/></label></div>
}

pub view TravelerField(label: Str, trip: TripView, edit chosen: Draft<TravelerId>) {
  <div>
    <label>
      {label}
      <select value={edit @chosen}>
        for traveler in trip.travelers { <option value={traveler.id}>{traveler.name}</option> }
      </select>
    </label>
  </div>
}

pub view SharersField(legend: Str, trip: TripView, edit sharers: Draft<Sharers>) {
  <fieldset name="sharers" class="ticks">
    <legend>{legend}</legend>
    for traveler in trip.travelers {
      <label>
        <input type="checkbox" value={traveler.id} checked={edit @sharers}/>
        <span>
          {traveler.name}
          <HeadcountMark trip={trip} id={traveler.id}/>
          if traveler.has_left { " (left)" }
        </span>
      </label>
    }
  </fieldset>
}
