// A month's placements, and what each pair of hotels owes for them.
import fields
import icons { Icon }
import locale
import time { YearMonth }
import extra/data_table { Column, Query }
import ../../share/direction { isolated }
import ../../share/rooms { Money }
import ../../src/ledger { Entry, Statement }
import ./layout { Shell }
import ./parts { MoneyText, Stat, money_text }

view LedgerScreen(month: YearMonth? = none) at "/ledger" in Shell {
  live statement = await Server.ledger.statement(month)
  live month_name = locale.date(@statement.month.first_day(), :month_and_year)

  <title>"Ledger"</title>
  <header>
    <hgroup><h1>"Ledger"</h1><p>{@month_name}</p></hgroup>
    if @statement.month.plus_months(-1) is some(before) {
      <a class="button icon" href="/ledger?month={before}" aria-label="The month before">
        <Icon name={icons.chevron_left}/>
      </a>
    }
    if @statement.month.plus_months(1) is some(after) {
      <a class="button icon" href="/ledger?month={after}" aria-label="The month after">
        <Icon name={icons.chevron_right}/>
      </a>
    }
  </header>
  if @statement.entries.is_empty() and @statement.canceled.is_empty() {
    <p class="empty">"No placements were confirmed in {@month_name}."</p>
  } else {
    <Totals statement={@statement}/>
    if not @statement.entries.is_empty() { <Balances statement={@statement}/> }
    <Lists statement={@statement}/>
  }
}

view Totals(statement: Statement) {
  live sent = statement.entries.filter(it => it.side is :sender)
  live taken_in = statement.entries.filter(it => it.side is :receiver)

  <dl class="stats">
    <Stat label="Rooms that we used" figure="{@sent.sum(it => it.rooms)}"/>
    <Stat label="Owed by us" figure={money_text(@sent.sum(it => it.charge), statement.currency)}/>
    <Stat label="Rooms that we gave" figure="{@taken_in.sum(it => it.rooms)}"/>
    <Stat
      label="Owed to us"
      figure={money_text(@taken_in.sum(it => it.charge), statement.currency)}
    />
  </dl>
}

view Balances(statement: Statement) {
  live columns = [
    data_table.column("hotel", "Hotel", cell_class: "wrap"),
    data_table.column("we_owe", "Owed by us"),
    data_table.column("they_owe", "Owed to us"),
    data_table.column("net", "To settle"),
  ]
  live table = data_table.table(
    statement.balances,
    row => row.hotel_id,
    @columns,
    default_sort: "hotel",
    is_paged: false,
  )

  <div class="stack balances">
    <hgroup>
      <h2>"Hotel by hotel"</h2><p>"Taxi fares are left out, since they go to the driver."</p>
    </hgroup>
    <data_table.Table table={@table} label="Balances">
      view cell(row, field) {
        <span class="cell">
          match field {
            "hotel" => <bdi>{row.hotel}</bdi>
            "we_owe" => <MoneyText of={row.we_owe} currency={statement.currency}/>
            "they_owe" => <MoneyText of={row.they_owe} currency={statement.currency}/>
            else => <b><Settlement net={row.net} currency={statement.currency}/></b>
          }
        </span>
      }
    </data_table.Table>
  </div>
}

view Settlement(net: Money, currency: Str) {
  if net == 0 {
    "Even"
  } else {
    "{if net > 0 { "They" } else { "We" }} pay " <MoneyText of={net.abs()} currency={currency}/>
  }
}

// The table searches a row's fields, and not what's drawn for them. So `cells` has that text too.
data Line { entry: Entry, cells: Text }

Line is fields.Fields

// One search covers both lists, and its box is above whichever comes first.
view Lists(statement: Statement) {
  var search = ""

  if not statement.entries.is_empty() {
    <div class="stack entries">
      <Lines
        title="Placements"
        entries={statement.entries}
        last_columns={[
          data_table.column("entry.charge", "Room charge"),
          data_table.column("entry.taxi_fare", "Taxi"),
        ]}
        default_sort="-entry.night"
        statement={statement}
        search={edit @search}
        has_search_box={true}
      />
    </div>
  }
  if not statement.canceled.is_empty() {
    <div class="stack cancellations">
      <Lines
        title="Confirmed, then canceled"
        entries={statement.canceled}
        last_columns={[
          data_table.column("entry.charge", "Not charged"),
          data_table.column("entry.cancellation.name", "Canceled by", cell_class: "wrap"),
          data_table.column("entry.cancellation.at", "Canceled at"),
        ]}
        default_sort="-entry.cancellation.at"
        statement={statement}
        search={edit @search}
        has_search_box={statement.entries.is_empty()}
      />
    </div>
  }
}

view Lines(
  title: Str,
  entries: [Entry],
  last_columns: List<Column>,
  default_sort: Str,
  statement: Statement,
  edit search: Text,
  has_search_box: Bool,
) {
  var sort = ""
  live columns = [
    data_table.column("entry.night", "Night"),
    data_table.column("entry.reference", "Reference", cell_class: "wrap", also_shows: ["cells"]),
    data_table.column("entry.hotel", "Hotel", cell_class: "wrap"),
    data_table.column("entry.rooms", "Rooms"),
  ] + last_columns
  live lines = entries.map(entry => Line {
    entry,
    cells: @columns.map(it => entry_text(entry, it.field, statement)).join(" "),
  })

  live table = data_table.table(
    @lines,
    row => row.entry.id,
    @columns,
    Query { search: @search, sort: @sort },
    default_sort: default_sort,
    is_paged: false,
    on.query: (@search, @sort) = (value.search, value.sort),
  )

  <div class="row">
    <h2>{title}</h2>
    if has_search_box { <div class="end"><data_table.Search table={@table}/></div> }
  </div>
  <data_table.Table table={@table} label={title}>
    view cell(row, field) {
      <bdi class="cell" class.amount={field is "entry.charge" | "entry.taxi_fare"}>
        {entry_text(row.entry, field, statement)}
      </bdi>
    }
  </data_table.Table>
}

fn entry_text(entry: Entry, field: Str, statement: Statement) -> Text {
  match field {
    "entry.night" => locale.date(entry.night, :month_and_day)
    "entry.reference" => entry.reference
    "entry.hotel" => if entry.side is :sender {
      "To {isolated(entry.hotel)}"
    } else {
      "From {isolated(entry.hotel)}"
    }
    "entry.rooms" => "{entry.rooms}"
    "entry.charge" => money_text(entry.charge, statement.currency)
    "entry.taxi_fare" => money_text(entry.taxi_fare, statement.currency)
    "entry.cancellation.name" => entry.cancellation?.name else ""
    else => entry.cancellation.map(it => locale.date_time(it.at, zone: statement.time_zone)) else ""
  }
}
