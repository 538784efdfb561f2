// The ways to take a slip away.
import browser
import icons { Icon }
import widgets/toasts
import ./paper { Paper }
import ./reminder

action copy_text(text: Text) {
  skip if running

  if await Clipboard.write(text) {
    toasts.show("The order is copied.", kind: :success)
  } else {
    toasts.show("This browser wouldn't copy it.", kind: :error)
  }
}

fn download_reminder(paper: Paper) {
  Files.download(File([reminder.calendar(paper, Clock.now())], "water-order.ics"))
}

pub view Sharing(paper: Paper) {
  <div class="sharing screen-only">
    <button on.click={copy_text(paper.plain_text())}><Icon name={icons.clipboard}/>"Copy"</button>
    <button on.click={Window.print()}><Icon name={icons.printer}/>"Print"</button>
    <button on.click={download_reminder(paper)}>
      <Icon name={icons.calendar_plus}/>"Calendar"
    </button>
  </div>
}
