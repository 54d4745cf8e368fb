// Small views that several screens share.
import browser
import icons { Icon }
import widgets/toasts
import ../repair/warnings { unchecked_warning }
import ../state

// A browser would break "leaf-a1" or "leaf-a1:Eth49" at its hyphen, which makes it easy to misread.
pub view Sentence(text: Str) {
  for at, word in text.words().list() key at {
    if at > 0 { " " }
    if word.has(':') or word.has('-') { <span class="whole">{word}</span> } else { {word} }
  }
}

pub view UncheckedNotice() {
  if unchecked_warning(state.roles, state.surveyed.unchecked) is some(warning) {
    <div class="notice not-checked">
      <Icon name={icons.eye_off}/><p><Sentence text={warning}/></p>
    </div>
  }
}

pub view ExportButtons(text: Str, file_name: Str) {
  action copy_text() {
    skip if running

    if await Clipboard.write(text) {
      toasts.show("Copied.", kind: :success)
    } else {
      toasts.show("This browser wouldn't copy it. Download it instead.", kind: :error)
    }
  }

  <button class="small" on.click={copy_text()}><Icon name={icons.clipboard}/>"Copy"</button>
  <button class="small" on.click={Files.download(File([text], file_name))}>
    <Icon name={icons.download}/>"Download"
  </button>
}
