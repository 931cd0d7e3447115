// The ways to take the records and the checks away.
import browser
import icons { Icon }
import extra/data_table/clipboard_text
import widgets/menus
import widgets/toasts
import ../rules/flat { Flat }
import ../rules/flat_checks { flat_checks }
import ../work

pub view ExportMenu() {
  live is_empty = work.tidy.records.is_empty()

  <menus.Menu disabled={@is_empty and work.checks.is_empty()}>
    view label() { <Icon name={icons.download}/> "Export" }
    <menus.MenuItem disabled={@is_empty} on.click={download(flat().to_csv(), "csv")}>
      "Download CSV"
    </menus.MenuItem>
    <menus.MenuItem disabled={@is_empty} on.click={download(flat().to_json(), "json")}>
      "Download JSON"
    </menus.MenuItem>
    <menus.MenuItem disabled={@is_empty} on.click={copy_records()}>
      "Copy for a spreadsheet"
    </menus.MenuItem>
    <menus.MenuItem disabled={work.checks.is_empty()} on.click={download_checks()}>
      "Download checks"
    </menus.MenuItem>
  </menus.Menu>
}

fn flat() -> Flat { Flat(work.report, work.tidy) }

fn download(text: Str, extension: Str) {
  name = if work.report.title.is_blank() { "records" } else { work.report.title }
  Files.download(File([text], "{name}.{extension}"))
  announce("Exported")
}

fn download_checks() {
  name = if work.report.title.is_blank() { "checks" } else { "{work.report.title} checks" }
  Files.download(File([flat_checks(work.report, work.checks).to_csv()], "{name}.csv"))
  toasts.show("Exported {work.checks.size.with_noun("check", "checks")}.", kind: :success)
}

action copy_records() {
  skip if running

  if await Clipboard.write(clipboard_text.write(flat().lines())) {
    announce("Copied")
  } else {
    toasts.show("This browser wouldn’t copy the records. Download them instead.", kind: :error)
  }
}

fn announce(verb: Str) {
  done = "{verb} {work.tidy.records.size.with_noun("record", "records")}"
  undecided = work.tidy.records.count(record => record.is_disputed())
  if undecided == 0 {
    toasts.show("{done}.", kind: :success)
  } else {
    toasts.show("{done}, with {undecided} still flagged as undecided.", kind: :warning)
  }
}
