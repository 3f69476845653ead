// One tree's life, as the published surveys tell it.
import locale
import ../../src/plots
import ../../src/reports { Sighting }
import ./amendments
import ./amounts
import ./layout { BackLink, Shell }
import ./status { Causes }

view TreeScreen(id: Text, tag: Text) at "/plots/{id}/trees/{tag}" in Shell {
  live plot = await Server.plots.one(id)
  live sightings = await Server.reports.tree(id, tag)

  latest = @sightings.last()?.line else return

  <title>"Tree {latest.tag}, {@plot.details.name}"</title>
  <BackLink href="/plots/{id}">{@plot.details.name}</BackLink>
  <hgroup><h1>"Tree {latest.tag}"</h1><p>{latest.species}</p></hgroup>
  <ol class="list life">
    for sighting in @sightings { <SightingRow plot_id={id} sighting={sighting}/> }
  </ol>
}

view SightingRow(plot_id: Str, sighting: Sighting) {
  live line = sighting.line

  reading = @line.reading else return

  <li>
    <div class="stack">
      <a href="/plots/{plot_id}/surveys/{sighting.number}">
        "Survey of {locale.date(sighting.date)}"
      </a>
      <Causes line={@line}/>
      if reading.former_tag is some(former) {
        <small>"Its tag changed from {former} to {@line.tag}."</small>
      }
      if reading.mistake() is some(reason) {
        <small>"Last time it {amendments.what_was_wrong(@line)}: {reason}"</small>
      }
      if not reading.note.is_blank() { <small>{reading.note}</small> }
    </div>
    <strong class="number">
      if reading.is_standing() {
        "{amounts.plain(reading.volume())} m³"
      } else {
        "{status.of(@line).label}"
      }
    </strong>
  </li>
}
