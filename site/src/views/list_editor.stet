// The dialog in which the lists are pasted and corrected. Nothing changes until they're accepted.
import router
import uploads
import extra/code_view
import widgets/dialog
import widgets/tabs
import widgets/toasts
import ../desk
import ../reading/lists { ListKind, Lists, Problem, clashes, merged }
import ../reading/reader { Reading, read_lists }
import ../reading/rows { lines_of, with_plain_breaks }
import ../report/names { listed }
import ../report/refusals { Refusal }
import ../rules/money { pounds }
import ../sample/sample { sample_lists }
import ../worksheet { Worksheet }
import ./copy_buttons { may_replace_work }

const most_problems_shown = 20

// A new collection starts with empty lists, and with no pins, hand-outs or payments.
pub type Editing = these_lists | new_collection

pub view ListEditor(editing: Editing, on.close) {
  var original = if editing == :these_lists { desk.lists } else { Lists {} }
  var draft = @original
  var kind = ListKind.stamps
  var reading = read_lists(@original)

  // If another tab has saved, these wait until its lists have been merged with the draft.
  live refusals = if editing == :these_lists and desk.lists == @original {
    refusals_of(desk.worksheet, @reading)
  } else {
    List<Refusal>()
  }

  task check_after_typing {
    restart on @draft

    await sleep(300ms)
    @reading = read_lists(@draft)
  }

  task guard_changes {
    run while @draft != @original

    await router.ask_before_leaving("Discard your changes?")
  }

  action accept() {
    skip if running

    // Another tab may have saved since the editor opened, and may again while the question is up.
    while editing == :these_lists and desk.lists != @original {
      saved = desk.lists
      titles = clashes(@original, @draft, saved).map(list => Text(list.title))
      question = "Another tab has changed the {listed(titles)}. Replace its changes with yours?"
      if not titles.is_empty() and not await may_replace(question) { return }
      (@draft, @original) = (merged(@original, @draft, saved), saved)
    }

    @reading = read_lists(@draft)
    if @reading.errors().first() is some(error) {
      @kind = error.list
      return
    }

    if editing == :these_lists {
      desk.set_lists(@draft) catch refused {
        @kind = refused.refusals[0].list
        return
      }
    } else {
      if not await may_replace_work("Start a new collection?") { return }
      desk.start_over(@draft)
    }

    on.close()
  }

  action cancel() {
    skip if running

    if @draft == @original
        or await dialog.confirm(
          "Discard your changes?",
          accept: "Discard",
          decline: "Keep editing",
          is_destructive: true,
        ) {
      await on.close()
    }
  }

  <dialog.AlertDialog class="editor" aria-label="Lists" on.close={cancel()}>
    <header>
      <h2>
        if editing == :these_lists { "Edit the lists" } else { "A new collection" }
      </h2>
      if @draft == Lists {} {
        <button class="link" on.click={@draft = sample_lists()}>"Fill in the sample"</button>
      }
    </header>
    if editing == :new_collection and not desk.is_sample {
      <p class="muted">"Dividing this will replace the lists and pins that are on the page."</p>
    }
    <tabs.Tabs
      id="lists"
      aria-label="Which list"
      items={ListKind.all}
      selected={@kind}
      on.select={@kind = value}
    >
      view label(list) {
        {list.title}
        if @reading.problems.any(problem => problem.list == list and problem.is_bad_row()) {
          <span class="badge danger">"to mend"</span>
        }
      }
    </tabs.Tabs>
    <tabs.Panel id="lists">
      problems = @reading.problems
        .filter(problem => problem.list == @kind)
        .sorted_by(problem => problem.severity == :doubt)
      saved = @original.text_of(@kind)
      match @kind {
        :stamps => <ListField
          kind={@kind}
          text={edit @draft.stamps}
          saved={saved}
          problems={problems}
        />
        :members => <ListField
          kind={@kind}
          text={edit @draft.members}
          saved={saved}
          problems={problems}
        />
        :gaps => <ListField kind={@kind} text={edit @draft.gaps} saved={saved} problems={problems}/>
        :sets => <ListField kind={@kind} text={edit @draft.sets} saved={saved} problems={problems}/>
      }
    </tabs.Panel>
    <Refusals refusals={@refusals}/>
    <footer>
      <p class="tally muted" role="status">{tally(@reading, @refusals)}</p>
      <button on.click={cancel()}>"Cancel"</button>
      <button class="primary" on.click={accept()}>"Divide"</button>
    </footer>
  </dialog.AlertDialog>
}

fn refusals_of(sheet: Worksheet, reading: Reading) -> List<Refusal> {
  _ = sheet.follow_record(reading.club else return []) catch refused { return refused.refusals }
  []
}

// Each can be dealt with from here, since closing the editor would lose what he has typed.
view Refusals(refusals: List<Refusal>) {
  <ul class="problems refusals" aria-live="polite" tabindex="-1">
    for i, refusal in refusals[..min(refusals.size, most_problems_shown)] key i {
      <li class="danger">
        <span>{refusal.message}</span>
        match refusal.remedy {
          :unmark(payment) => <button class="small" on.click={desk.unmark_paid(payment)}>
            "Unmark"
          </button>
          :take_back(lots) => <button class="small" on.click={desk.take_back(lots)}>
            "Take back"
          </button>
        }
      </li>
    }
  </ul>
}

fn may_replace(question: Str) -> Bool {
  await dialog.confirm(question, accept: "Replace", decline: "Keep editing", is_destructive: true)
}

view ListField(kind: ListKind, edit text: Text, saved: Str, problems: List<Problem>) {
  action open_file(files: List<File>) {
    restart if running

    file = files.first() else return
    opened = await Files.read_text(file) else return toasts.show(
      "That isn't a text file. Save it as CSV in UTF-8, or paste its cells.",
      kind: :error,
    )
    has_changes = @text != saved and not @text.is_blank()
    if has_changes and not await may_replace("Replace your changes with this file?") { return }
    @text = with_plain_breaks(opened)
  }

  <div class="list-field">
    <header>
      <p><b>{kind.headings().join(", ")}</b><br/><span class="muted">{advice(kind)}</span></p>
      <uploads.FileButton
        class="small"
        accept=".csv,.tsv,.txt"
        multiple={false}
        on.files={open_file(value)}
      >
        "Open a file"
      </uploads.FileButton>
    </header>
    // Escape lets Tab leave the field, so it mustn't close the dialog too.
    <div on.keydown.escape={event.prevent_default()}>
      <code_view.CodeField
        aria-label="List of {kind.name}"
        value={edit @text}
        placeholder={example(kind)}
        marks={marks_for(@text, problems)}
        indent={"\t"}
      />
      <small class="muted">"Tab starts a new cell. To move on, press Esc and then Tab."</small>
    </div>
    <ul class="problems" aria-live="polite">
      for i, problem in problems[..min(problems.size, most_problems_shown)] key i {
        <li class={if problem.is_bad_row() { "danger" } else { "warning" }}>
          if problem.line is some(line) { "Line {line}: " }
          {problem.message}
        </li>
      }
    </ul>
  </div>
}

table advice(kind: ListKind) -> Str {
  :stamps  => "Paste from a spreadsheet, or type a stamp on each line. Give the stamps of a pair or a block the same label under Joined."
  :members => "A stake is what they paid in. A copy below their lowest condition, if they have one, won't fill a gap of theirs. If it says mint or used, only that kind will."
  :gaps    => "Give a line to each set that a member is collecting. They're taken to own the rest of that set."
  :sets    => "This list is optional. Spell out a set to see all its spaces in order, and to catch mistyped stamps."
}

table example(kind: ListKind) -> Str {
  :stamps  => "Drovia 1908 Peaks, 2k, fine used, 1.60\nDrovia 1908 Peaks, 5k, superb mint, 4.50, pair A\nDrovia 1908 Peaks, 10k, superb mint, 8.00, pair A"
  :members => "Agnes, 420\nCressida, 240, fine"
  :gaps    => "Agnes, Drovia 1908 Peaks, 2k, 50k"
  :sets    => "Drovia 1908 Peaks, 2k, 5k, 10k, 20k, 50k"
}

fn marks_for(text: Str, problems: [Problem]) -> List<code_view.Mark> {
  lines = lines_of(text)
  problems.filter_map(problem => {
    line = try problem.line
    code_view.Mark { line, start: 0, end: (try lines.get(line - 1)).size }
  })
}

fn tally(reading: Reading, refusals: [Refusal]) -> Text {
  to_do = "{(reading.errors().size + refusals.size).with_noun("thing", "things")} to see to before dividing."
  club = reading.club else return to_do
  if not refusals.is_empty() { return to_do }

  stamps = reading.stamps.size.with_noun("stamp", "stamps")
  worth = pounds(club.lots.sum(lot => lot.value()))
  "{stamps} worth {worth}, for {club.members.size.with_noun("member", "members")}."
}
