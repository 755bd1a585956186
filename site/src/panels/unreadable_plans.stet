// Offers each saved plan that couldn't be read, so that it can be mended by hand and opened.
import icons { Icon }
import widgets/dialog
import ../files
import ../state/unreadable

pub view UnreadablePlans() {
  <div>
    for text in unreadable.texts {
      <div class="unreadable alert warning">
        <p>"A saved plan couldn't be read. It's kept just as it was, until you discard it."</p>
        <button class="small" on.click={files.download("unreadable-plan.json", text)}>
          <Icon name={icons.download}/>
          "Download it"
        </button>
        <button class="small" on.click={ask_to_discard(text)}>"Discard it"</button>
      </div>
    }
  </div>
}

action ask_to_discard(text: Text) {
  skip if running

  is_sure = await dialog.confirm(
    "Discard the unreadable plan?",
    detail: "This can't be undone. The plan that's open stays as it is.",
    accept: "Discard",
    is_destructive: true,
  )
  if is_sure { unreadable.discard(text) }
}
