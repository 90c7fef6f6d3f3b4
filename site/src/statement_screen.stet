// What someone who has gone from a trip can still read of it.
import fields
import icons { Icon }
import locale
import extra/data_table
import ../../share/currencies { Currency }
import ../../src/statement_contents {
  ClosingLine, ExchangeLine, PurchaseLine, Removal, RepaymentLine, Statement,
}
import ../../src/statements
import ./fitted { FittedTable }
import ./layout { HomeLayout }
import ./money
import ./my_balance { MyBalance }

view StatementScreen(trip_id: Text) at "/statements/{trip_id}" in HomeLayout {
  live statement = await Server.statements.one(trip_id)

  <title>"Statement · {@statement.trip_name}"</title>
  <header>
    <hgroup>
      <h1>{@statement.trip_name}</h1>
      <p>
        "You're no longer on this trip, but this statement stays up to date. {@statement.holder_name} holds the purse."
        if @statement.headcount > 1 { " You count as {@statement.headcount} people." }
      </p>
    </hgroup>
  </header>
  <div class="panels even">
    <MyBalance
      home={@statement.home}
      balance={@statement.balance}
      is_closed={@statement.closing is not none}
    />
    <section class="card purse">
      <h2>"Yours in the purse"</h2>
      <p class="headline">{money.written(@statement.cash_left, @statement.foreign)}</p>
      if @statement.closing is some(closing) {
        <ClosingWords statement={@statement} closing={closing}/>
      } else {
        <p class="muted">
          "It cost you {money.written(@statement.cost_left, @statement.home)}, and isn't counted in your balance."
        </p>
      }
    </section>
  </div>
  <section class="my-exchanges">
    <h2>"Your exchanges"</h2>
    <Exchanges statement={@statement}/>
  </section>
  <section class="my-shares">
    <h2>"Purchases that you share"</h2>
    <Shares statement={@statement}/>
  </section>
  <section>
    <h2>"Your repayments"</h2>
    <Repayments statement={@statement}/>
  </section>
}

view ClosingWords(statement: Statement, closing: ClosingLine) {
  live part = statement.balance.closing

  <p>"The purse is closed, and you have no cash in it."</p>
  if closing.cash_left > 0 {
    <p class="muted">
      "{money.written(closing.cash_left, statement.foreign)} of yours was left. You're credited with the {money.written(@part.left, statement.home)} that it cost."
    </p>
  }
  if closing.cash_taken > 0 {
    <p class="muted">
      "You took {money.written(closing.cash_taken, statement.foreign)}, and are charged {money.written(@part.taken, statement.home)} for it."
    </p>
  }
}

// A line has no id, so its row goes by its position.
data ExchangeRow { at: Int, line: ExchangeLine }
data ShareRow { at: Int, line: PurchaseLine }

ExchangeRow is fields.Fields
ShareRow is fields.Fields

view Exchanges(statement: Statement) {
  live rows = List.filled_by(statement.exchanges.size, at => ExchangeRow {
    at,
    line: statement.exchanges[at],
  })

  live columns = [
    data_table.column("line.exchange.date", "Date", cell_class: "card-top"),
    data_table.column("line.exchange.cash", "Cash"),
    data_table.column("line.exchange.cost", "Cost"),
    data_table.column("line.cash_spent", "Spent"),
    data_table.column("line.cost_spent", "Spent, at home"),
  ]
  live table = data_table.table(@rows, row => "{row.at}", @columns, is_paged: false)

  <FittedTable table={@table} label="Your exchanges" empty="You have no exchanges.">
    view cell(row, field) {
      exchange = row.line.exchange
      match field {
        "line.exchange.date" => <span class="titled">
          <span>
            <strong>{locale.date(exchange.date)}</strong><small>{exchange.place}</small>
          </span>
        </span>
        "line.exchange.cash" => "{money.written(exchange.cash, statement.foreign)}"
        "line.exchange.cost" => "{money.written(exchange.cost, statement.home)}"
        "line.cash_spent" if row.line.is_waiting => <span class="badge warning">
          <Icon name={icons.hourglass}/>"Waiting"
        </span>
        "line.cash_spent" => "{money.written(row.line.cash_spent, statement.foreign)}"
        else => <strong>{money.signed(row.line.cost_spent, statement.home)}</strong>
      }
    }
  </FittedTable>
}

view Shares(statement: Statement) {
  live rows = List
    .filled_by(statement.purchases.size, at => ShareRow { at, line: statement.purchases[at] })
    .reversed()
  live columns = [
    data_table.column("line.description", "Purchase", cell_class: "card-top"),
    data_table.column("line.date", "Date"),
    data_table.column("line.share", "Your share"),
  ]
  live table = data_table.table(@rows, row => "{row.at}", @columns)

  <FittedTable table={@table} label="Purchases that you share" empty="You share no purchases.">
    view cell(row, field) {
      match field {
        "line.description" => <span class="titled"><strong>{row.line.description}</strong></span>
        "line.date" => "{locale.date(row.line.date)}"
        else => <strong>{money.signed(-row.line.share, statement.home)}</strong>
      }
    }
  </FittedTable>
  if @table.page_count > 1 { <data_table.Footer table={@table}/> }
}

// Those that stand come first.
view Repayments(statement: Statement) {
  live standing = statement.repayments.sorted_by(it => it.date).reversed()
  live removed = statement.removed_repayments.sorted_by(it => it.repayment.date).reversed()

  if @standing.is_empty() and @removed.is_empty() {
    <p class="muted">"None have been recorded."</p>
  }
  <ul class="list repayments">
    for at, line in @standing key at { <RepaymentRow home={statement.home} line={line}/> }
    for at, line in @removed key at {
      <RepaymentRow home={statement.home} line={line.repayment} removal={line.removal}/>
    }
  </ul>
}

view RepaymentRow(home: Currency, line: RepaymentLine, removal: Removal? = none) {
  <li>
    <div>
      <span>
        if line.amount > 0 { "You paid {line.other_side}" } else { "{line.other_side} paid you" }
      </span>
      <small>{locale.date(line.date)}</small>
      if removal is some(it) {
        <span class="warning">"Removed by {it.by else "you"} on {locale.moment_date(it.at)}"</span>
      }
    </div>
    if removal is none {
      <strong class="number">{money.signed(line.amount, home)}</strong>
    } else {
      <del class="number muted">{money.written(line.amount.abs(), home)}</del>
    }
  </li>
}

// For someone who comes to the address of a trip that they've gone from.
pub view StatementLink(trip_id: Text) {
  live mine = Server.statements.mine()

  if @mine is some(found) and found.any(it => it.trip_id == trip_id) {
    <p><a class="button primary" href="/statements/{trip_id}">"Read your statement"</a></p>
  }
}
