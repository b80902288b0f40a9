import ./fixtures { outline_of }
import ./reading { read_outline }

test "a layer that's hidden by a style sheet, as Illustrator exports it, isn't read" {
  svg = """
    <svg><style type="text/css">
      .st0\{display:none;}
      .st1\{display:inline;fill:#231F20;}
    </style>
    <g id="Sketch" class="st0"><path class="st1" d="M-50 -50H500V500H-50Z"/></g>
    <g id="Logo"><path d="M0 0H9V9Z"/></g></svg>
    """
  expect outline_of(svg) == "M 0 0 L 9 0 L 9 9 L 0 0 Z"
}

const sheet = `
  <style><![CDATA[
  /* .on { display: none } */
  #off, .off, .later { fill: red; display : none }
  a { display: none }
  .later, .on { display: inline }
  .unseen { visibility: hidden !important }
  @media print { .on { display: none } .later { display: none } }
  .after-print { display: none; }
  ]]></style>
  `

// The ways to show or hide an element. `is_visible` is none where its parent decides.
table Way     | attributes: Str                      | is_displayed: Bool | is_visible: Bool? {
  plain       | ""                                   | true               | none
  attribute   | `display="none"`                     | false              | none
  inline      | `style="fill:red; display: none"`    | false              | none
  by_class    | `class="big off"`                    | false              | none
  by_id       | `id="off" class="on"`                | false              | none
  other_class | `class="offset"`                     | true               | none
  shown       | `class="on" display="none"`          | true               | none
  later_rule  | `class="later"`                      | true               | none
  overruled   | `class="off" style="display:inline"` | true               | none
  after_print | `class="after-print"`                | false              | none
  hidden      | `visibility="hidden"`                | true               | false
  collapsed   | `style="visibility:collapse"`        | true               | false
  unseen      | `class="unseen"`                     | true               | false
  visible     | `visibility="visible"`               | true               | true
}

test "just the paths that a browser would show are read, however the others are hidden" (
  layers: List<(Way, Way)>,
  is_sheet_last: Bool,
) {
  var body = `<path d="M0 0H9"/><a><path d="M0 0V9"/></a>`, shown: List<F64> = [0.0]
  for index, (group, path) in layers {
    body.add("<g {group.attributes}><path {path.attributes} d='M{index + 1} 0V9'/></g>")
    is_visible = path.is_visible else group.is_visible else true
    if group.is_displayed and path.is_displayed and is_visible { shown.push(F64(index + 1)) }
  }

  svg = if is_sheet_last {
    "<svg>{body}<defs>{sheet}</defs></svg>"
  } else {
    "<svg>{sheet}{body}</svg>"
  }

  expect read_svg(svg).runs.map(it => it[0].start.x) == shown
}

const parts: List<Text> = [
  `<path d="M0 0H9V9Z"/>`,
  `<g id='a>b'><path d="M0 0V9"></path></g>`,
  `<svg><path d="M5 5H9"/></svg>`,
  `<svg/>`,
  `<!-- not </svg> yet -->`,
  `<style><![CDATA[ g > a { fill: red } </svg> ]]></style>`,
  `<title>Logo</title>`,
  `<title/><desc/><style/><script/>`,
  `<foreignObject><p>Hi<br/></p></foreignObject>`,
  "\n  ",
]

fn is_cut_short(text: Str) -> Bool {
  _ = read_svg(text) catch e { return e.reason.contains("cut short") }
  false
}

test "wherever an SVG is cut it's refused, and when it's whole it isn't" (choices: [u8; 4]) {
  body = choices.map(it => parts[Int(it) % parts.size]).join("")
  prolog = each("", `<?xml version="1.0"?><!DOCTYPE svg [<!ENTITY a "b">]>`, "<div>")
  svg = "<svg viewBox='0 0 9 9'>{body}</svg>"
  expect not is_cut_short(prolog + svg + each("", "\n", "<!-- end -->"))
  for size in 1..svg.size { expect is_cut_short(prolog + svg[..size]) }
}

test "paths with no <svg> round them are only cut short within a tag" {
  (path, last) = (`<path d="M0 0H9V9Z"/>`, each(`<path d="M0 0V9"/>`, "</g>", "<!-- a > b -->"))
  expect not is_cut_short("<g>{path}") and not is_cut_short("<g>{path}{last}")
  for size in 1..last.size { expect is_cut_short("<g>{path}{last[..size]}") }
}

test "another tag's end doesn't close the outer <svg>" {
  expect is_cut_short(`<div><svg><path d="M0 0H9V9Z"/></div>`)
}

const box = `<path d="M0 0H600V400H0Z"/>`

test "a layer that an entity hides isn't read" {
  (style, contours) = each(("display:none;", 1), ("fill:black;", 2))
  layer = `<g style="&st0;"><path d="M100 100H200V300H100Z"/></g>`
  svg = "<!DOCTYPE svg [<!ENTITY st0 \"{style}\">]><svg>{box}{layer}</svg>"
  expect read_outline(svg).contours.count(it => it.is_closed) == contours
}

test "a path that's only hidden in print is read" {
  (media, contours) = each(("print", 2), ("screen", 1))
  style = "<style media=\"{media}\">.a\{display:none}</style>"
  svg = "<svg>{style}{box}<path class=\"a\" d=\"M700 0H900V400H700Z\"/></svg>"
  expect read_outline(svg).contours.count(it => it.is_closed) == contours
}

// Any of these may be written as an entity.
const pieces: List<Text> = [
  "display:none", "font-family:'A';display:none", "off", "none", "hidden", "translate(7)",
  "M0 0H5", ".off\{display:none}", "<path d='M1 1H2'/><path d='M3 3H4'/>",
]

fn file_of(texts: [Text]) -> Text {
  """
    <svg><style>{texts[7]}</style>{texts[8]}
    <g style="{texts[0]}">{box}</g><g style="fill:red;{texts[1]};">{box}</g>
    <g class='on {texts[2]}'>{box}</g><g display="{texts[3]}">{box}</g>
    <g visibility='{texts[4]}'>{box}</g><path transform="{texts[5]}" d='{texts[6]}V5'/></svg>
    """
}

type Spelling = in_full | entity | halves | entity_of_entity

test "a file reads the same, whichever parts of it are written as entities" (
  spellings: [Spelling; 9],
) {
  var declarations = "<!-- <!ENTITY e0 'fill:red'> --><!ENTITY % e1 'x'><!ENTITY logo SYSTEM 'a>b'>"
  texts = List.filled_by(pieces.size, i => {
    piece = pieces[i]
    match spellings[i] {
      :in_full => return piece
      :entity => declarations.add("<!ENTITY e{i} \"{piece}\"><!ENTITY e{i} 'ignored'>")
      :halves => {
        if piece.has('<') { return piece }
        declarations.add("\n<!ENTITY\te{i}\n'{piece[..2]}' ><!ENTITY e{i}.b \"{piece[2..]}\">")
        return "&e{i};&e{i}.b;"
      }
      :entity_of_entity =>
        declarations.add("<!ENTITY e{i} '&copy{i};'><!ENTITY copy{i} \"{piece}\">")
    }

    "&e{i};"
  })

  expect read_svg("<!DOCTYPE svg [{declarations}]>{file_of(texts)}") == read_svg(file_of(pieces))
}

table Media | attribute: Str            | is_followed: Bool {
  absent    | ""                        | true
  empty     | `media=""`                | true
  blank     | `media=" "`               | true
  every_one | `media="all"`             | true
  screen    | `media=" Screen "`        | true
  print     | `media="print"`           | false
  negated   | `media="not screen"`      | false
  queried   | `media="(max-width:9px)"` | false
}

test "a file reads the same without the style sheets that aren't for the screen" (
  sheets: List<(Media, Bool)>,
) {
  var all = "", followed = ""
  for (media, hides) in sheets {
    rule = "path \{ display: {if hides { "none" } else { "inline" }} }"
    all.add("<style {media.attribute}>{rule}</style>")
    if media.is_followed { followed.add("<style>{rule}</style>") }
  }

  expect read_svg("<svg>{all}{box}</svg>") == read_svg("<svg>{followed}{box}</svg>")
}
