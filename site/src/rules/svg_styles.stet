// Enough CSS to tell how an SVG's elements are shown. Exports choose an element by one name, class
// or id, so any other selector matches nothing here, and nor does a rule inside another.
import html

data Setting { order: Int, value: Text }

// The last setting for each selector and property.
pub type Styles { settings: Map<(Text, Text), Setting> = Map() }

// The rules of all of a file's <style> elements, which also apply to what comes before them.
pub fn styles_of(svg: Str) -> Styles {
  var styles = Styles {}, depth = 0
  for order, block in without_comments(sheets_in(svg)).split('}').list() {
    (head, body) = block.cut('{')
    opened = block.bytes.count(it => it == '{')
    if depth == 0 and opened == 1 and body is some(text) {
      // A line such as @import ends in a semicolon, and isn't part of the selector after it.
      selectors = head.cut_last(';').1 else head
      for selector in selectors.split(',') {
        for (property, value) in declarations(text) {
          styles.settings[(selector.trim(), property)] = Setting { order, value }
        }
      }
    }

    depth = max(depth + opened - 1, 0)
  }

  styles
}

// An element's own style wins, then a rule for its id, its classes or its name, and last the
// attribute.
pub fn Styles.get(self, tag: html.Tag, property: Str) -> Text? {
  own = declarations(tag.get("style") else "").last_where(it => it.0 == property)
  if own is some((_, value)) { return value }

  classes = (tag.get("class") else "").words().list().filter_map(it => @setting(".{it}", property))
  rule = @setting("#{tag.get("id") else ""}", property)
    else classes.max_by(it => it.order)
    else @setting(tag.name, property)
  rule?.value else tag.get(property)?.trim()
}

fn Styles.setting(self, selector: Str, property: Str) -> Setting? {
  @settings.get((selector, property))
}

fn declarations(text: Str) -> List<(Text, Text)> {
  var found = List<(Text, Text)>()
  for declaration in text.split(';') {
    (property, some(value)) = declaration.cut(':') else continue
    found.push((property.trim(), value.cut('!').0.trim()))
  }

  found
}

fn sheets_in(svg: Str) -> Text {
  var sheets = "", is_in_sheet = false
  for token in html.tokenizer(svg) {
    match token {
      :start(tag) =>
        is_in_sheet = tag.name == "style" and not tag.is_self_closing and is_for_screen(tag)
      :end(_) => is_in_sheet = false
      :text(text) if is_in_sheet => sheets.add(text)
      else => {}
    }
  }

  sheets
}

fn is_for_screen(style: html.Tag) -> Bool {
  (style.get("media") else "").trim().lower_ascii() is "" | "all" | "screen"
}

fn without_comments(sheet: Str) -> Text {
  sheet.split_text("*/").list().map(it => it.cut_text("/*").0).join("")
}
