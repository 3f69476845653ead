// One published survey.
import icons { Icon }
import locale
import ../../src/reports { Report }
import ./amendments { Corrections, Retaggings }
import ./amounts
import ./chart { Chart, Headline }
import ./layout { BackLink, Shell }
import ./spreadsheet
import ./tag_order { in_tag_order }
import ./tree_table { Formerly, TreeCell, TreeTable }

view ReportScreen(id: Text, number: Int) at "/plots/{id}/surveys/{number}" in Shell {
  live report = await Server.reports.survey(id, number)
  live lines = in_tag_order(@report.lines)

  fn download() {
    name = "{@report.plot} {@report.date}.csv"
    Files.download(Files.from_bytes(name, "text/csv", spreadsheet.of(@lines)))
  }

  <title>"{@report.plot}, survey {number}"</title>
  <BackLink href="/plots/{id}">{@report.plot}</BackLink>
  <header>
    <hgroup><h1>"Survey of {locale.date(@report.date)}"</h1><Credits report={@report}/></hgroup>
    <button on.click={download()}><Icon name={icons.download}/>"Download CSV"</button>
  </header>
  if @report.is_corrected_later {
    <p class="alert">
      <span>
        "These figures are as they were published. "
        <a href="/plots/{id}/surveys/{number + 1}">"The next survey"</a>
        " corrects some of them."
      </span>
    </p>
  }
  if not @report.remarks.is_blank() { <blockquote class="remarks">{@report.remarks}</blockquote> }
  if @report.previous_date is some(previous) {
    <Headline whole={@report.bridge}/>
    <Chart
      whole={@report.bridge}
      old_note={locale.date(previous)}
      new_note={locale.date(@report.date)}
    />
  } else {
    <dl class="stats">
      <div><dt>"Standing timber"</dt><dd>"{amounts.plain(@report.bridge.new_total)} m³"</dd></div>
      <div><dt>"Trees tagged in this first survey"</dt><dd>"{@lines.size}"</dd></div>
    </dl>
  }
  <Corrections lines={@lines}/>
  <Retaggings lines={@lines}/>
  <section>
    <h2>"Tree by tree, in m³"</h2>
    <TreeTable lines={@lines} empty="This survey found no trees.">
      view cell(row, field) {
        if field == "tag" {
          <a class="row-link tag" href="/plots/{id}/trees/{row.tag}" aria-label="Tree {row.tag}">
            {row.tag}
          </a>
          <Formerly row={row}/>
        } else {
          <TreeCell row={row} field={field}/>
        }
      }
    </TreeTable>
  </section>
}

view Credits(report: Report) {
  <p>
    if not report.crew.is_empty() { "Measured by {locale.list(report.crew)}. " }
    "Published by {report.publisher} on {locale.moment_date(report.published_at)}."
  </p>
}
