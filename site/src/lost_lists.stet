// Tells the reader that their saved lists couldn't be read, until they dismiss the notice.
import json { Json }
import storage
import widgets/toasts
import ./reader

// This is saved too, so the notice outlasts a reload, and doesn't come back for the same text.
data LossNotice { is_showing: Bool = false, unreadable_text: Text? = none }
LossNotice is Json

live loss_notice = storage.slot("loss_notice", LossNotice {}, shows_notice: false)

task notice_loss {
  restart on reader.is_lost

  text = if reader.is_lost { reader.saved_text() } else { none }
  @loss_notice.change(it => {
    if text is not none and text != it.unreadable_text { it.is_showing = true }
    it.unreadable_text = copy text
  })
}

task show_loss_notice {
  run while @loss_notice.value.is_showing

  message = "Your saved lists couldn’t be read, so you’re starting afresh."
  _ = await toasts.show_with_button(message, "OK", kind: :warning, duration: 0s)
  @loss_notice.change(it => it.is_showing = false)
}
