// Every set as a row of tiny album spaces, with a strip for each member who collects it.
import browser
import fields
import icons { Icon }
import extra/data_table
import ../report/names { page_name }
import ../report/report { Report }
import ../report/space_notes { note_on }
import ../rules/album { Space, space_on }
import ../rules/club { AlbumPage, Club }
import ./owner { OwnerTag, color_class }
import ./pin_sheet { show_copies }

data SetRow { set: Int, name: Text }
SetRow is fields.Fields

pub view AlbumTable(report: Report) {
  live sets = report.club().sets
  live rows = List.filled_by(@sets.size, set => SetRow { set, name: @sets[set].name })
  live columns = columns_for(report.club())
  live table = data_table.table(@rows, row => row.name, @columns, is_paged: false)

  // The names stick to the top of the window, unless the table is in a box that scrolls sideways.
  // Then they stick to that box, and have to be set down by as much as is above the window.
  var scrolls_sideways = true
  var names_top = 0.0

  fn place_names(box: HTMLElement) {
    @scrolls_sideways = box.scroll_width > box.client_width
    @names_top = if @scrolls_sideways { max(0.0, -box.get_bounding_client_rect().top) } else { 0.0 }
  }

  fn keep_names_in_view(box: HTMLElement) {
    observer = ResizeObserver(_ => place_names(box))
    observer.observe(box.element("table"))
    observer.observe(document.element("main"))
    document.on_scroll(_ => place_names(box))
  }

  <section class="panel" aria-label="Albums">
    <header>
      <h2>
        "{report.finished.size} of {report.club().pages.size.with_noun("set", "sets")} finished"
      </h2>
      <Legend/>
    </header>
    if report.club().pages.is_empty() {
      <p class="muted">"Nobody has listed a gap, so the stamps are shared by value alone."</p>
    } else {
      <data_table.Table
        table={@table}
        label="Albums"
        class="album"
        class.fits={not @scrolls_sideways}
        style.--names-top="{@names_top}px"
        on.mount={keep_names_in_view(element)}
      >
        view cell(row, field) {
          <Cell report={report} row={row} member={field.to_int()}/>
        }
      </data_table.Table>
    }
  </section>
}

// A member's column is named by their position.
fn columns_for(club: Club) -> List<data_table.Column> {
  members = List.filled_by(club.members.size, member => {
    data_table.column("{member}", club.members[member].name, has_data: false)
  })

  [data_table.column("name", "Set", cell_class: "wrap")] + members
}

view Cell(report: Report, row: SetRow, member: Int?) {
  match member {
    none => <span class="set-name">{row.name}</span>
    some(collector) => if report.club().page_of(collector, row.set) is some(page) {
      <span class="collector"><OwnerTag club={report.club()} owner={:member(collector)}/></span>
      <Strip report={report} page={page}/>
    } else {
      <span class="sr-only uncollected">"Not collected"</span>
    }
  }
}

view Strip(report: Report, page: AlbumPage) {
  (is_finished, is_lost) = (report.finished.has(page), report.lost.has(page))
  state = if is_finished { ", finished" } else if is_lost { ", lost to a pin" } else { "" }

  <div
    class="strip {color_class(:member(page.member))}"
    class.finished={is_finished}
    class.lost={is_lost}
    role="group"
    aria-label="{page_name(report.club(), page)}{state}"
  >
    for space, name in report.club().sets[page.set].spaces key space {
      <AlbumSpace report={report} page={page} space={space} name={name}/>
    }
  </div>
}

view AlbumSpace(report: Report, page: AlbumPage, space: Int, name: Str) {
  division = report.division()
  state = space_on(division.club, division.owners, page, space)
  tip = "{name}: {note_on(report, page, space)}"

  if state == :owned {
    <span class="space owned" role="img" aria-label="{name}, already owned" data-tip={tip}>
      {name}
    </span>
  } else {
    is_gained = state != :missing
    <button
      class="plain space"
      class.gained={is_gained}
      class.missing={not is_gained}
      class.contested={state is :gained(lot) and report.reasons[lot].is_contested()}
      aria-label="{name}, {if is_gained { "newly gained" } else { "still missing" }}"
      data-tip={tip}
      on.click={show_copies(division.club, page.set, space)}
    >
      {name}
      if state is :gained(lot) and division.is_pinned(lot) {
        <Icon name={icons.pin} class="pin-mark"/>
      }
    </button>
  }
}

view Legend() {
  <ul class="legend owner-1" aria-label="Key">
    <li><span class="space owned"></span>"Already owned"</li>
    <li><span class="space gained"></span>"Newly gained"</li>
    <li><span class="space gained contested"></span>"Contested"</li>
    <li><span class="space missing"></span>"Still missing"</li>
    <li><span class="strip finished"></span>"Finished"</li>
    <li><span class="strip lost"></span>"Lost to a pin"</li>
  </ul>
}
