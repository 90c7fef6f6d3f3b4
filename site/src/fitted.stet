// Keeps a table within its room. How wide one has to be depends on its names and its amounts, which
// a style sheet can't ask about, so this measures it.
import browser

// Goes around a data table that has the class `in-pane`, whose rows become cards when it's narrow.
// If its columns don't fit, the class `cramped` makes it that narrow.
pub view Fitted(children: view()) {
  var room = 0
  var needed = 0

  fn watch(frame: HTMLElement) {
    table = frame.query_selector("table") else panic("it goes around a table")
    observer = ResizeObserver(_ => {
      @room = frame.client_width

      // Widths are rounded, so a table that just fills its room can seem a pixel wider.
      if table.client_width > @room + 1 { @needed = table.client_width }
    })

    observer.observe(frame)
    observer.observe(table)
  }

  // The frame keeps its width, to tell when there's room again.
  <div class="fitted" on.mount={watch(element)}>
    <div class.cramped={@needed > @room}>children()</div>
  </div>
}
