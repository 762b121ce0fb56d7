// Chapter 4's right-hand page, which is the rule sheet itself.
import browser
import icons { Icon }
import extra/data_table
import widgets/toasts
import ../job
import ../notation { how_to_read, key_lines, missing_warning, sheet_text, warning_about }

const columns = [
  data_table.column("number", "No.", sortable: false),
  data_table.column("verdict", "Action", sortable: false),
  data_table.column("from", "From", sortable: false),
  data_table.column("to", "To", sortable: false),
  data_table.column("traffic", "Traffic", sortable: false),
  data_table.column("note", "Why", sortable: false, cell_class: "wrap"),
]

// `marked` is the number of the rule that decides the connection on the bench.
pub view RuleSheet(marked: Int?) {
  <header class="caption">
    <h2><span>"Rule sheet"</span>" {job.current.name}"</h2>
    <button class="small" on.click={copy_sheet()}><Icon name={icons.copy_icon}/>"Copy"</button>
    <button class="small" on.click={Files.download(File([current_text()], "firewall-rules.txt"))}>
      <Icon name={icons.download}/>"Download"
    </button>
    <button class="small" on.click={Window.print()}><Icon name={icons.printer}/>"Print"</button>
  </header>
  for warning in job.plan.waiting.map(warning_about) { <p class="alert danger">{warning}</p> }
  if missing_warning(job.plan) is some(warning) {
    <p id="missing" class="alert warning">{warning}</p>
  }
  <ul class="zone-lines" aria-label="Key to the rules">
    for line in key_lines(job.plan) { <li>{line}</li> }
  </ul>
  <p class="muted">{how_to_read}</p>
  <Rules marked={marked}/>
}

view Rules(marked: Int?) {
  live one_page = data_table.Query { page_size: job.sheet.lines.size }
  live table = data_table.table(job.sheet.lines, line => "{line.number}", columns, @one_page)
  var last_marked = marked

  // Where the sheet is beside the bench, it scrolls to each new deciding rule.
  task follow_the_bench {
    restart on marked

    if marked is some(number)
        and marked != @last_marked
        and Window.matches_media("(min-width: 1000px)") {
      Window.scroll_into_view("rule-{number}")
    }

    @last_marked = marked
  }

  <data_table.Table table={@table} label="Rules" class="rules" cards={false}>
    view cell(line, field) {
      match field {
        "number" => <span id="rule-{line.number}" class="term" class.marked={marked == line.number}>
          {line.number}
        </span>
        "note" => <span class="note">{line.note}</span>
        "verdict" => <b class="term" class.allow={line.is_allowed}>{line.verdict}</b>
        else => <span class="term">{@table.cell_text(line, field)}</span>
      }
    }
  </data_table.Table>
}

fn current_text() -> Text { sheet_text(job.current.name, job.plan) }

action copy_sheet() {
  skip if running

  if await Clipboard.write(current_text()) {
    toasts.show("The rule sheet is copied.", kind: :success)
  } else {
    toasts.show("This browser wouldn't copy it. Try Download instead.", kind: :error)
  }
}
