// Where every part of a job comes from and goes to, and the sum that shows that none is lost.
import fields
import extra/data_table
import ../rules/ledger { Ledger }
import ../rules/parts { Color, Item, PartId }
import ./item_label { ItemLabel, item_name }
import ./share_bar { ShareBar }

data Row is fields.Fields {
  name: Text,
  part: Int,
  color: Color,
  stock: Int,
  made: Int,
  used: Int,
  surplus: Int,
  missing: Int,
}

pub view LedgerTable(ledger: Ledger) {
  live rows = ledger.map((item, row) => Row {
    name: item_name(item),
    part: Int(item.part),
    color: item.color,
    stock: row.stock,
    made: row.made,
    used: row.used,
    surplus: row.surplus,
    missing: row.missing,
  })

  live columns = [
    data_table.column("name", "Part", width: 320, cell_class: "wrap"),
    data_table.column("stock", "Stock"),
    data_table.column("made", "+ Made"),
    data_table.column("used", "= Used"),
    data_table.column("surplus", "+ Surplus"),
    data_table.column(
      "share",
      "Used and surplus",
      width: 240,
      cell_class: "wide-only",
      has_data: false,
    ),
  ]
  live largest = @rows.map(row => row.used + row.surplus).max() else 0
  live table =
    data_table.table(@rows, row => "{row.part} {row.color.name}", @columns, is_paged: false)

  <div class="card ledger">
    <data_table.Table table={@table} label="Parts">
      view cell(row, field) {
        match field {
          "name" => <PartCell row={row}/>
          "stock" => <Figure count={row.stock}/>
          "made" => <Figure count={row.made}/>
          "used" => <Figure count={row.used}/>
          "surplus" => <Figure count={row.surplus}/>
          else => <ShareBar used={row.used} surplus={row.surplus} full={@largest}/>
        }
      }
    </data_table.Table>
    <p class="equation">
      <Term count={@rows.sum(row => row.stock)} label="in stock"/>
      " + "
      <Term count={@rows.sum(row => row.made)} label="made"/>
      " = "
      <Term count={@rows.sum(row => row.used)} label="used"/>
      " + "
      <Term count={@rows.sum(row => row.surplus)} label="surplus"/>
    </p>
  </div>
}

view PartCell(row: Row) {
  <span class="part-cell">
    <ItemLabel item={Item { part: PartId(row.part), color: row.color }}/>
    if row.missing > 0 {
      " "
      <span class="badge danger">"{row.missing.with_commas()} missing"</span>
    } else if row.used == 0 and row.made > 0 {
      " "
      <span class="badge">"all surplus"</span>
    }
  </span>
}

view Figure(count: Int) {
  <span class.muted={count == 0}>{count.with_commas()}</span>
}

view Term(count: Int, label: Str) {
  <span class="term"><strong>{count.with_commas()}</strong>" {label}"</span>
}
