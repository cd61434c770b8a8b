// Saving all the work as a file, and opening such a file.
import browser
import icons { Icon }
import uploads
import widgets/dialog
import widgets/toasts
import ../copies { BadCopy, read_copy, write_copy }
import ../desk

pub view CopyButtons() {
  action open_copy(files: List<File>) {
    skip if running

    file = files.first() else return
    text = await Files.read_text(file) else return refuse(:not_a_copy)
    sheet = read_copy(text) catch problem { return refuse(problem) }
    if not await may_replace_work("Open this copy?") { return }
    desk.replace_work(sheet)
    toasts.show("The copy is open.")
  }

  <button
    data-tip="Download all the work as one file."
    disabled={desk.club is none}
    on.click={Files.download(File([write_copy(desk.worksheet)], "share-alike-copy.json"))}
  >
    <Icon name={icons.save}/>"Save a copy"
  </button>
  <uploads.FileButton accept=".json" multiple={false} on.files={open_copy(value)}>
    <Icon name={icons.folder_open}/>"Open a copy"
  </uploads.FileButton>
}

// This only asks if something is handed out or paid.
pub fn may_replace_work(question: Str) -> Bool {
  (lots, payments) = (desk.worksheet.hand_outs.holdings().size, desk.worksheet.paid.size)
  if lots + payments == 0 { return true }

  await dialog.confirm(
    question,
    detail: "It will replace all the work here, with the record of {lots.with_noun("lot", "lots")} handed out and {payments.with_noun("payment", "payments")} made. You can undo that until you reload.",
    accept: "Replace",
    decline: "Keep my work",
    is_destructive: true,
  )
}

fn refuse(problem: BadCopy) {
  toasts.show("{problem.message} Nothing has changed.", kind: :error)
}
