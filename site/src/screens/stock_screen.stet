// Every part, with its stock in each color and the molds that make it.
import fields
import icons { Icon }
import extra/data_table { DataTable }
import ../forms/form_parts { EditButton }
import ../forms/part_form { PartForm }
import ../layout { Layout }
import ../pieces/item_label { Swatch }
import ../pieces/part_picture { PartPicture }
import ../rules/parts { Color, Item, Part, PartId, Shape, count_in }
import ../studio

data Shelf is fields.Fields { color: Color, count: Int }

data Row is fields.Fields {
  id: Int,
  name: Text,
  shape: Shape,
  shelves: List<Shelf>,
  total: Int,
  molds: Text,
  cavities: Int,
}

view Stock() at "/stock" in Layout {
  var is_adding = false
  var editing: PartId? = none

  live rows = studio.book.parts.values().map(part => row_for(part))
  live columns = [
    data_table.column("name", "Part", width: 220, cell_class: "wrap"),
    data_table.column("colors", "In stock", width: 300, cell_class: "wrap", has_data: false),
    data_table.column("total", "Total", cell_class: "wide-only"),
    data_table.column("molds", "Molds", width: 240, cell_class: "wrap"),
    data_table.column("cavities", "Working cavities"),
    data_table.actions_column("Edit"),
  ]
  live table = data_table.table(@rows, row => "{row.id}", @columns, default_sort: "name")

  <title>"Stock · Toy Mold Register"</title>
  <header>
    <hgroup>
      <h1>"Parts and stock"</h1>
      <p>"What's on the shelves, in each color."</p>
    </hgroup>
    <button class="primary" on.click={@is_adding = true}>
      <Icon name={icons.plus}/>"New part"
    </button>
  </header>
  <div class="card">
    <DataTable table={@table} label="Parts" empty="There are no parts yet.">
      view cell(row, field) {
        match field {
          "name" => <span class="part">
            <PartPicture shape={row.shape} color={row.shelves.first()?.color}/>{row.name}
          </span>
          "colors" => <Shelves row={row}/>
          "total" => <span class.muted={row.total == 0}>{row.total.with_commas()}</span>
          "cavities" if row.cavities == 0 => <span class="badge danger">"None"</span>
          "actions" => <EditButton name={row.name} on.open={@editing = PartId(row.id)}/>
          else => "{@table.cell_text(row, field)}"
        }
      }
    </DataTable>
  </div>
  if @is_adding { <PartForm id={none} on.close={@is_adding = false}/> }
  if @editing is some(id) and studio.book.parts.has(id) {
    <PartForm id={id} on.close={@editing = none}/>
  }
}

fn row_for(part: Part) -> Row {
  shelves = Color.all
    .map(color => Shelf {
      color,
      count: count_in(studio.book.stock, Item { part: part.id, color }),
    })
    .filter(shelf => shelf.count > 0)
  makers = studio.book.molds.values().filter(mold => mold.has_cavity_for(part.id))

  Row {
    id: Int(part.id),
    name: part.name,
    shape: part.shape,
    total: shelves.sum(shelf => shelf.count),
    shelves,
    molds: makers.map(mold => mold.name).join(", "),
    cavities: makers.sum(mold => mold.working_cavities(part.id)),
  }
}

view Shelves(row: Row) {
  <span class="shelves">
    if row.shelves.is_empty() { <span class="muted">"–"</span> }
    for shelf in row.shelves key shelf.color {
      <span class="color-chip">
        <Swatch color={shelf.color}/>"{shelf.count.with_commas()} {shelf.color.name}"
      </span>
    }
  </span>
}
