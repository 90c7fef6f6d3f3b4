// Data tables that keep within their room. How wide one has to be depends on its names and its
// amounts, which a style sheet can't ask about, so this measures it.
import browser
import fields { Fields }
import extra/data_table { DataTable }

// Just the table. Its rows become cards if it's narrow, or if its columns don't fit.
pub view FittedTable<T: Fields + Owned + Copy>(
  table: data_table.table<T>,
  label: Str,
  empty: Str = "",
  cell: view(T, Text),
) {
  <Frame>
    <data_table.Table table={table} label={label} empty={empty} cell={cell} class="in-pane"/>
  </Frame>
}

// The same, with a search and filters above it, and its pages below.
pub view FittedDataTable<T: Fields + Owned + Copy>(
  table: data_table.table<T>,
  label: Str,
  cell: view(T, Text),
) {
  <Frame><DataTable table={table} label={label} cell={cell} class="in-pane"/></Frame>
}

// A data table can't be told to draw cards. But with the class `in-pane`, it draws them whenever
// it's 48rem wide or less, so this is a little under that, in rem. If that breakpoint ever moves
// below this, test/layout.mjs finds Exchanges cut off.
const width_for_cards = 47

view Frame(children: view()) {
  var room = 0
  var needed = 0

  fn watch(frame: HTMLElement) {
    table = frame.query_selector("table") else panic("it goes around a table")
    observer = ResizeObserver(_ => {
      @room = frame.client_width

      // Widths are rounded, so a table that just fills its room can seem a pixel wider.
      if table.client_width > @room + 1 { @needed = table.client_width }
    })

    observer.observe(frame)
    observer.observe(table)
  }

  // The frame keeps its width, to tell when there's room again.
  <div class="fitted" on.mount={watch(element)}>
    <div style.max-width={if @needed > @room { "{width_for_cards}rem" }}>
      children()
    </div>
  </div>
}
