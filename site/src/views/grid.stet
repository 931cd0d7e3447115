// The sheet, with its marks.
import ../rules/cell { Cell, Index, column_name }
import ../work
import ./grid_cell { GridCell }
import ./layout { Layout, gutter_width }

pub view Grid() {
  live layout = Layout(work.report.sheet)

  <div class="scroller" id="scroller">
    <div class="paper" style.width="{@layout.width()}px">
      <table id="sheet" role="grid" aria-label="Your table">
        <thead>
          <tr>
            <th style.width="{gutter_width}px"></th>
            for column in 0..work.report.sheet.width() {
              <th scope="col" style.width="{@layout.span(column)}px">
                {column_name(work.report.origin.column + column)}
              </th>
            }
          </tr>
        </thead>
        <tbody>
          for row in 0..work.report.sheet.height() row_height 28 {
            <GridRow row={row} layout={@layout}/>
          }
        </tbody>
      </table>
    </div>
  </div>
}

view GridRow(row: Index, layout: Layout) {
  <tr>
    <th scope="row">"{work.report.origin.row + row + 1}"</th>
    for column in 0..work.report.sheet.width() {
      <GridCell cell={Cell { row, column }} layout={layout}/>
    }
  </tr>
}
