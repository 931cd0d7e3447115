// What comes of the marks.
import widgets/tabs
import ../work
import ./records_table { RecordsTable }
import ./review_list { ReviewList }
import ./totals_table { TotalsTable }

table Tab | label: Str {
  records | "Records"
  checks  | "Checks"
  review  | "To review"
}

fn count_for(tab: Tab) -> Int {
  match tab {
    :records => work.tidy.records.size
    :checks => work.checks.size
    :review => work.concerns.size
  }
}

pub view Results() {
  var open = Tab.records

  <section class="pane results" aria-label="Results">
    <tabs.Tabs
      id="results"
      aria-label="Results"
      items={Tab.all}
      selected={@open}
      on.select={@open = value}
    >
      view label(tab) {
        "{tab.label} "
        <span class="badge" class.danger={tab == :review and count_for(tab) > 0}>
          {count_for(tab).with_commas()}
        </span>
      }
    </tabs.Tabs>
    <tabs.Panel id="results">
      match @open {
        :records => <RecordsTable/>
        :checks => <TotalsTable/>
        :review => <ReviewList/>
      }
    </tabs.Panel>
  </section>
}
