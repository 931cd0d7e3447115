// What needs a second look, with a way to each cell.
import ../rules/review { Trouble }
import ../work
import ./cell_link { CellLink }

const most_links = 10

pub view ReviewList() {
  if work.concerns.is_empty() {
    <p class="empty">"Nothing needs a second look."</p>
    return
  }

  <ul id="review">
    for concern in work.concerns key concern.trouble {
      // A real title never leaves the list, so those after it can't wait for their turn.
      shown = if concern.trouble == :doubtful_title { concern.cells.size } else { most_links }
      <li class.serious={concern.trouble is :rivals(_) | :wrong_total}>
        <p>{describe(concern.trouble)}</p>
        <div class="links">
          for cell in concern.cells.first_items(shown) key cell { <CellLink cell={cell}/> }
          if concern.cells.size > shown {
            <span class="muted">"and {(concern.cells.size - shown).with_commas()} more"</span>
          }
        </div>
      </li>
    }
  </ul>
}

fn describe(trouble: Trouble) -> Text {
  match trouble {
    :rivals(headings) => {
      names = headings.map(cell => "“{work.report.sheet.text_at(cell)}”")
      "Values claimed by {names.join(" and ")}. Pick one to decide."
    }
    :wrong_total => "Totals that don’t add up."
    :doubtful_title => "Each of these is taken for a title, but may be a row of missing figures."
    :unchecked_total => "Totals that can’t be checked, because a number is missing."
    :left_out => "Numbers that aren’t marked, and so won’t be exported."
    :same_headings => "Values that their headings don’t tell apart."
    :not_a_number => "Values that can’t be read as numbers."
    :unexplained_marker => "Values with a marker that no footnote explains."
  }
}
