// The dialog in which stamps are revalued by a percentage. Nothing changes until it's confirmed.
import widgets/dialog
import ../desk
import ../reading/lists { Lists }
import ../reading/reader { read_lists }
import ../report/names { stamp_name }
import ../rules/club { Club }
import ../rules/lots { Stamp }
import ../rules/money { most_pence, pounds }
import ../rules/revaluation { Revaluation, read_percent, worth_of }

type Preview = ready(revaluation: Revaluation, worth: Int) | refused(message: Text)

// This goes by the lists and not the report, which may not have caught up with them.
pub view RevalueDialog(on.close) {
  // This is a name and not a position, since another tab may change the lists meanwhile.
  var set_name: Text? = none
  var typed = ""
  var has_tried = false
  var was_overtaken = false
  live reading = read_lists(desk.lists)

  fn confirm(seen: Lists, preview: Preview) {
    @has_tried = true
    :ready(revaluation, _) = preview else return
    desk.revalue(seen, revaluation) catch _ {
      @was_overtaken = true
      return
    }

    on.close()
  }

  (lists, stamps) = (desk.lists, @reading.stamps)
  club = @reading.club else return
  stocked = Set.of(stamps.map(stamp => stamp.set))
  set = club.sets.find_where(it => it.name == @set_name)
  is_set_gone = @set_name is not none and not (set is some(it) and stocked.has(it))
  preview = if is_set_gone {
    Preview.refused("That set no longer has stamps in the list. Choose another.")
  } else {
    preview_of(club, stamps, set, @typed)
  }

  <dialog.Dialog aria-label="Revalue the stamps" on.close={on.close()}>
    <form on.submit={confirm(lists, preview)}>
      <h2>"Revalue the stamps"</h2>
      <label>
        "Which stamps"
        <select value={edit @set_name}>
          <option value="">"All the stamps"</option>
          for position, it in club.sets key it.name {
            if stocked.has(position) { <option value={it.name}>{it.name}</option> }
          }
          if is_set_gone and @set_name is some(name) {
            <option value={name} disabled>{name}</option>
          }
        </select>
      </label>
      <label>
        "Percentage"
        <input inputmode="numeric" autocomplete="off" value={edit @typed}/>
        <small>"50 halves their values, and 200 doubles them."</small>
      </label>
      if preview is :refused(message) {
        if @has_tried or is_set_gone or not @typed.is_blank() {
          <p class="danger" role="alert">{message}</p>
        }
      } else if @was_overtaken {
        <p class="warning" role="alert">
          "Another tab has just changed the lists. Check the figures, and confirm again."
        </p>
      }
      <dl class="stats" aria-live="polite">
        <div>
          <dt>"Worth now"</dt>
          <dd>
            if is_set_gone { "—" } else { {pounds(worth_of(stamps, set))} }
          </dd>
        </div>
        <div>
          <dt>"Worth afterwards"</dt>
          <dd>
            if preview is :ready(_, worth) { {pounds(worth)} } else { "—" }
          </dd>
        </div>
      </dl>
      <p class="muted">"Stakes, the cash limit and payments made stay as they are."</p>
      <footer>
        <button type="button" on.click={on.close()}>"Cancel"</button>
        <button class="primary">"Confirm"</button>
      </footer>
    </form>
  </dialog.Dialog>
}

fn preview_of(club: Club, stamps: [Stamp], set: Int?, typed: Str) -> Preview {
  percent = read_percent(typed) else return :refused("Give a whole percentage from 1 to 1000.")
  revaluation = Revaluation { set, percent }
  revalued = revaluation.applied_to(stamps) catch too_large {
    name = "{club.sets[too_large.stamp.set].name} {stamp_name(club, too_large.stamp)}"
    return :refused(
      "{name} would be worth more than {pounds(most_pence)}, which is too much for the list."
    )
  }

  :ready(revaluation, worth_of(revalued, set))
}
