// The ways to take a slip away.
import browser
import icons { Icon }
import widgets/toasts
import ./reminder
import ./slip { Slip }

action copy_text(text: Text) {
  skip if running

  if await Clipboard.write(text) {
    toasts.show("The order is copied.", kind: :success)
  } else {
    toasts.show("This browser wouldn't copy it.", kind: :error)
  }
}

fn download_reminder(slip: Slip) {
  Files.download(File([reminder.calendar(slip, Clock.now())], "water-order.ics"))
}

pub view Sharing(slip: Slip) {
  <div class="sharing screen-only">
    <button on.click={copy_text(slip.plain_text())}><Icon name={icons.clipboard}/>"Copy"</button>
    <button on.click={Window.print()}><Icon name={icons.printer}/>"Print"</button>
    <button on.click={download_reminder(slip)}><Icon name={icons.calendar_plus}/>"Calendar"</button>
  </div>
}
