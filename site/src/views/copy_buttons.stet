// Saving all the work as a file, and opening such a file.
import browser
import icons { Icon }
import uploads
import widgets/dialog
import widgets/toasts
import ../copies { BadCopy, read_copy, write_copy }
import ../desk

var question: Text? = none
var is_agreed = false

pub view CopyButtons() {
  action open_copy(files: List<File>) {
    skip if running

    file = files.first() else return
    text = await Files.read_text(file) else return refuse(:not_a_copy)
    sheet = read_copy(text) catch problem { return refuse(problem) }
    if not await may_replace_work("Open this copy?") { return }
    desk.replace_work(sheet)
    toasts.show("The copy is open.")
  }

  <SaveButton data-tip="Download all the work as one file.">
    <Icon name={icons.save}/>"Save a copy"
  </SaveButton>
  <uploads.FileButton accept=".json" multiple={false} on.files={open_copy(value)}>
    <Icon name={icons.folder_open}/>"Open a copy"
  </uploads.FileButton>
}

// This only asks if something is handed out or paid.
pub fn may_replace_work(title: Str) -> Bool {
  if desk.worksheet.hand_outs.holdings().is_empty() and desk.worksheet.paid.is_empty() {
    return true
  }

  // One answer mustn't settle two questions.
  if @question is not none { return false }
  @question = title
  await until @question is none
  @is_agreed
}

// Shows what `may_replace_work` asks. `dialog.confirm` has no room for a third button.
pub view ReplaceQuestion() {
  fn answer(is_yes: Bool) { (@question, @is_agreed) = (none, is_yes) }

  title = @question else return
  (lots, payments) = (desk.worksheet.hand_outs.holdings().size, desk.worksheet.paid.size)

  <dialog.AlertDialog
    class="confirm"
    aria-label={title}
    aria-describedby="what-is-replaced"
    on.close={answer(false)}
  >
    <h2>{title}</h2>
    <p id="what-is-replaced">
      "It will replace all the work here, with the record of {lots.with_noun("lot", "lots")} handed out and {payments.with_noun("payment", "payments")} made. "
      "Undo can't always bring that back, but a copy can."
    </p>
    <div class="confirm-buttons">
      <SaveButton>"Save a copy first"</SaveButton>
      <button autofocus on.click={answer(false)}>"Keep my work"</button>
      <button class="danger" on.click={answer(true)}>"Replace"</button>
    </div>
  </dialog.AlertDialog>
}

view SaveButton(children: view(), ...button) {
  <button
    disabled={desk.club is none}
    on.click={Files.download(File([write_copy(desk.worksheet)], "share-alike-copy.json"))}
    ...
  >
    children()
  </button>
}

fn refuse(problem: BadCopy) {
  toasts.show("{problem.message} Nothing has changed.", kind: :error)
}
