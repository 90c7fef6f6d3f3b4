// What the reader owes or is owed, and how that adds up. The overview and a statement both show it.
import ../../share/balances { Balance }
import ../../share/currencies { Currency }
import ./money

pub view MyBalance(home: Currency, balance: Balance, is_closed: Bool) {
  live closing = balance.closing

  <section class="card my-balance">
    <h2>{money.my_standing(balance.net())}</h2>
    <p class="headline">{money.written(balance.net().abs(), home)}</p>
    <dl>
      <Term
        label={if is_closed { "All the cash you put in" } else { "Your cash that's been spent" }}
        home={home}
        amount={balance.paid + @closing.left}
      />
      <Term label="Your share of the purchases" home={home} amount={-balance.share}/>
      for (label, amount) in [
        ("The cash you took", -@closing.taken),
        ("The home money you have", -@closing.home_money),
        ("Your share of the {money.loss_or_gain(@closing.loss)}", -@closing.loss),
        ("Repayments", balance.repaid),
      ]
          key label {
        if amount != 0 { <Term label={label} home={home} amount={amount}/> }
      }
    </dl>
  </section>
}

view Term(label: Str, home: Currency, amount: Int) {
  <div class="line"><dt>{label}</dt><dd>{money.signed(amount, home)}</dd></div>
}
