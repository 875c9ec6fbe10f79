// The buttons that several screens have, and what they do.
import icons { Icon }
import widgets/dialog
import widgets/toasts

pub view AddButton(children: view(), ...button) {
  <button class="primary" ...><Icon name={icons.plus}/>children()</button>
}

pub view EditButton(label: Str, ...button) {
  <button class="ghost icon" aria-label={label} data-tip={label} ...>
    <Icon name={icons.pencil}/>
  </button>
}

pub view DeleteButton(label: Str, ...button) {
  <button class="ghost icon" aria-label={label} data-tip={label} ...>
    <Icon name={icons.trash_2}/>
  </button>
}

pub fn confirm_delete(name: Str) -> Bool {
  await dialog.confirm(
    "Delete {name}?",
    detail: "This can't be undone.",
    accept: "Delete",
    is_destructive: true,
  )
}

pub fn copy_text(text: Str) {
  if await Clipboard.write(text) {
    toasts.show("Copied", kind: :success)
  } else {
    toasts.show("Your browser didn't allow copying.", kind: :error)
  }
}
