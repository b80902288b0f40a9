import browser
import widgets/toasts
import ../drawing/exports { checklist_of, svg_of }
import ./desk
import ./settings

pub fn download_svg() {
  name = "{desk.source.title().lower_ascii().replace(" ", "-")}.svg"
  svg = svg_of(desk.contours, desk.shapes, desk.survey.bounds)
  Files.download(File([svg], name, type: "image/svg+xml"))
}

pub action copy_checklist() {
  skip if running

  if await Clipboard.write(checklist_of(desk.source.title(), settings.meters_wide, desk.findings)) {
    toasts.show("The list is copied.", kind: :success)
  } else {
    toasts.show("This browser wouldn't copy the list.", kind: :error)
  }
}
