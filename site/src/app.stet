import icons { Icon }
import site
import widgets/dialog
import widgets/shortcuts
import widgets/tabs
import widgets/toasts
import widgets/tooltips
import ./desk
import ./report/report { Report }
import ./views/album_table { AlbumTable }
import ./views/cash_panel { CashPanel }
import ./views/contested { Contested }
import ./views/controls { Controls, commands, run_shortcut }
import ./views/copy_buttons { ReplaceQuestion }
import ./views/list_editor { Editing, ListEditor }
import ./views/lot_table { LotTable }
import ./views/method { Method }
import ./views/pin_panel { PinPanel }
import ./views/pin_sheet { PinSheet }
import ./views/shares { Shares }
import ./views/slips { Slips }

const config = site.Config { base: "./", wasm: ["site/src/matcher/search"] }

table Section | title: Str {
  albums      | "Albums"
  lots        | "Every lot"
  slips       | "Hand-out slips"
}

view Page() {
  var keys = shortcuts.Listener()
  var editing: Editing? = none

  <div on.keydown={if @keys.press(event, commands) is some(shortcut) { run_shortcut(shortcut) }}>
    <header class="masthead">
      <hgroup>
        <h1><Icon name={icons.stamp}/>"Share Alike"</h1>
        <p>"Divide a jointly bought stamp collection"</p>
        if desk.is_sample { <span class="badge">"Showing a sample club"</span> }
      </hgroup>
      <Controls on.open_lists={@editing = value}/>
    </header>
    <main>
      if desk.is_save_unreadable {
        <p class="alert warning">
          "The work that was saved in this browser couldn't be read, so this is the sample."
        </p>
      }
      if desk.report is some(report) {
        <Proposal report={report}/>
      } else if desk.club is none {
        <p class="empty">
          "The saved lists have a mistake in them. Choose “Edit lists” to mend it."
        </p>
      } else {
        <p class="empty">"Sorting the stamps…"</p>
      }
    </main>
    if @editing is some(editing) {
      <ListEditor editing={editing} on.close={@editing = none}/>
    }
    <ReplaceQuestion/>
    <dialog.ConfirmDialog/>
    <toasts.ToastList/>
    <tooltips.Tooltips/>
  </div>
}

view Proposal(report: Report) {
  var section = Section.albums

  <Shares report={report}/>
  <div class="workspace">
    <div>
      <tabs.Tabs
        id="sections"
        class="screen-only"
        aria-label="Sections"
        items={Section.all}
        selected={@section}
        on.select={@section = value}
      >
        view label(item) { {item.title} }
      </tabs.Tabs>
      <tabs.Panel id="sections" class="sheets">
        match @section {
          :albums => {
            <AlbumTable report={report}/>
            <Contested report={report}/>
          }
          :lots => <LotTable report={report}/>
          :slips => <Slips report={report}/>
        }
      </tabs.Panel>
    </div>
    <aside class="screen-only">
      <CashPanel report={report}/>
      <PinPanel report={report}/>
      <Method/>
    </aside>
  </div>
  <PinSheet report={report}/>
}
