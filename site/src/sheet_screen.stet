// A survey that's under way, where the crew records its trees and a chief forester reviews them.
import icons { Icon }
import locale
import widgets/tabs
import ../../share/lines { Line }
import ../../share/trees { Tag }
import ../../src/account
import ../../src/fieldwork { Sheet }
import ./amendments { Corrections, Retaggings }
import ./chart { Chart, Headline }
import ./decisions { Decisions }
import ./entry_editor { EntryEditor, Opening }
import ./flags { Flags }
import ./import_dialog { ImportDialog }
import ./layout { BackLink, Shell }
import ./quick_entry { QuickEntry }
import ./retagging { NewTagDialog }
import ./survey_card { ProgressBar, StageBadge }
import ./tag_order { in_tag_order }
import ./tree_table { TreeCell, TreeTable }

table Part | label: Str {
  trees    | "Trees"
  changes  | "What the owner will see"
}

// The sheet has one dialog open at a time. `new_tag` has the tag that was lost.
type Dialog = closed | importing | new_tag(Tag) | entry(Opening)

view SheetScreen(id: Text) at "/surveys/{id}" in Shell {
  live me = await Server.account.me()
  live sheet = await Server.fieldwork.sheet(id)
  live ordered = in_tag_order(@sheet.lines)
  live is_locked = @sheet.stage is :handed_in
  var part = Part.trees
  var dialog = Dialog.closed

  <title>"Survey of {@sheet.plot}"</title>
  <BackLink href="/plots/{@sheet.plot_id}">{@sheet.plot}</BackLink>
  <header>
    <hgroup>
      <h1>"Survey of {locale.date(@sheet.date)}"</h1>
      <p><StageBadge stage={@sheet.stage}/>" Hidden from {@sheet.owner} until it's published."</p>
    </hgroup>
    <div class="row">
      if not @is_locked {
        <button on.click={@dialog = :importing}><Icon name={icons.upload}/>"Import"</button>
      }
      <Decisions sheet={@sheet} is_chief={@me.role is :chief}/>
    </div>
  </header>
  if @sheet.stage is :sent_back(reason) {
    <p class="alert warning remarks">"Sent back: {reason}"</p>
  }
  <ProgressBar tally={lines.tally(@ordered)}/>
  <div class="desk">
    if not @is_locked {
      <QuickEntry sheet={@sheet} on.open={@dialog = :entry(value)}/>
    }
    <div class="stack">
      <Flags
        ordered={@ordered}
        is_locked={@is_locked}
        on.open={@dialog = :entry(Opening { tag: value })}
      />
    </div>
  </div>
  <tabs.Tabs
    id="parts"
    aria-label="Parts"
    items={Part.all}
    selected={@part}
    on.select={@part = value}
  >
    view label(tab) { "{tab.label}" }
  </tabs.Tabs>
  <tabs.Panel id="parts" class="stack">
    match @part {
      :trees => <Trees
        ordered={@ordered}
        is_locked={@is_locked}
        on.open={if Tag.of(value) is some(tag) { @dialog = :entry(Opening { tag }) }}
      />
      :changes => <Preview sheet={@sheet}/>
    }
  </tabs.Panel>
  match @dialog {
    :closed => {}
    :importing => <ImportDialog sheet={@sheet} on.close={@dialog = :closed}/>
    :new_tag(former) => <NewTagDialog
      lines={@ordered}
      former={former}
      on.choose={@dialog = :entry(Opening { tag: value, purpose: :retagging(former) })}
      on.close={@dialog = :closed}
    />
    :entry(opening) => {
      tag = opening.tag
      line = @ordered.first_where(it => it.tag == tag)
        else Line { tag, reported: none, reading: none }
      <EntryEditor
        key={tag}
        sheet={@sheet}
        line={line}
        purpose={opening.purpose}
        on.retag={@dialog = :new_tag(tag)}
        on.close={@dialog = :closed}
      />
    }
  }
}

view Trees(ordered: List<Line>, is_locked: Bool, on.open: Text) {
  <TreeTable lines={ordered} empty="No tree has been recorded yet." has_actions>
    view cell(row, field) {
      if field != "actions" {
        <TreeCell row={row} field={field}/>
      } else if not is_locked {
        <button
          class="ghost icon small"
          aria-label="Edit tree {row.tag}"
          on.click={on.open(row.tag)}
        >
          <Icon name={icons.pencil}/>
        </button>
      }
    }
  </TreeTable>
}

view Preview(sheet: Sheet) {
  if sheet.lines.any(line => line.is_missing()) {
    <p class="alert">
      "The missing trees are left out of both totals until they're accounted for."
    </p>
  }
  <Headline whole={sheet.bridge}/>
  <Chart
    whole={sheet.bridge}
    old_note={sheet.previous_date.map(date => locale.date(date)) else "Not surveyed before."}
    new_note={locale.date(sheet.date)}
  />
  <Corrections lines={sheet.lines}/>
  <Retaggings lines={sheet.lines}/>
}
