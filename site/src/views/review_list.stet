// What needs a second look, with a way to each cell.
import ../rules/review { Concern, Trouble }
import ../work
import ./answers { BracketAnswers, DecimalMarkAnswers, FaultOf, RowAnswers }
import ./cell_link { CellLink }

const most_links = 10

pub view ReviewList() {
  if work.concerns.is_empty() {
    <p class="empty">"Nothing needs a second look."</p>
    return
  }

  <ul id="review">
    for i, concern in work.concerns key concern.trouble {
      <ConcernItem concern={concern} position={i}/>
    }
  </ul>
}

view ConcernItem(concern: Concern, position: Int) {
  var is_expanded = false

  // The button goes, so the focus moves to the link that takes its place.
  fn expand() {
    @is_expanded = true
    Window.focus("review-{position}-{most_links}")
  }

  // Titles can only be found here, so they're all shown.
  shown = if @is_expanded or concern.trouble == :doubtful_title {
    concern.cells.size
  } else {
    most_links
  }

  <li
    class.serious={
      concern.trouble is :rivals(_)
        | :two_readings
        | :marker_or_number
        | :counted_twice
        | :wrong_total
    }
  >
    <p>{describe(concern.trouble)}</p>
    <div
      class="links"
      class.rows={concern.trouble.row_kind() is not none or concern.trouble == :counted_twice}
    >
      for i, cell in concern.cells.first_items(shown) key cell {
        if concern.trouble.row_kind() is some(kind) {
          <RowAnswers cell={cell} kind={kind}>
            <CellLink cell={cell} id="review-{position}-{i}"/>
          </RowAnswers>
        } else if concern.trouble == :counted_twice {
          <FaultOf total={cell}><CellLink cell={cell} id="review-{position}-{i}"/></FaultOf>
        } else {
          <CellLink cell={cell} id="review-{position}-{i}"/>
        }
      }
      if concern.cells.size > shown {
        <button class="link" on.click={expand()}>
          "and {(concern.cells.size - shown).with_commas()} more"
        </button>
      }
    </div>
    if concern.trouble == :two_readings and concern.cells.first() is some(sample) {
      <DecimalMarkAnswers sample={sample}/>
    }
    if concern.trouble == :marker_or_number { <BracketAnswers/> }
    if concern.trouble is :wrong_total | :unchecked_total {
      <small>"Select any of these to say what it’s made of, or to accept it as printed."</small>
    }
  </li>
}

fn describe(trouble: Trouble) -> Text {
  match trouble {
    :rivals(headings) => {
      names = headings.map(cell => "“{work.report.sheet.text_at(cell)}”")
      "Values claimed by {names.join(" and ")}. Pick one to decide."
    }
    :two_readings => "Figures that have two readings, since Numbers is only a guess."
    :marker_or_number =>
      "Figures that are taken for a footnote’s marker, but may be negative numbers."
    :counted_twice => "Totals that count a figure twice."
    :wrong_total => "Totals that don’t add up."
    :doubtful_title => "Each of these is taken for a title, but may be a row of missing figures."
    :idle_title =>
      "Each of these is a title that heads no value, so it may be a row of missing figures."
    :doubtful_note => "Each of these is taken for a footnote, but may be a row of missing figures."
    :unchecked_total => "Totals that can’t be checked, because a number is missing."
    :left_out => "Numbers that aren’t marked, and so won’t be exported."
    :same_headings => "Values that their headings don’t tell apart."
    :not_a_number => "Values that can’t be read as numbers."
    :unexplained_marker => "Values with a marker that no footnote explains."
  }
}
