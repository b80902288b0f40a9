import ./reading { read_outline, write_outline }

fn outline_of(svg: Str) -> Text { write_outline(read_outline(svg).contours).replace("\n", " ") }

test "a layer that's hidden by a style sheet, as Illustrator exports it, isn't read" {
  svg = """
    <svg><style type="text/css">
      .st0\{display:none;}
      .st1\{display:inline;fill:#231F20;}
    </style>
    <g id="Sketch" class="st0"><path class="st1" d="M-50 -50H500V500H-50Z"/></g>
    <g id="Logo"><path d="M0 0H9V9Z"/></g></svg>
    """
  expect outline_of(svg) == "M 0 0 L 9 0 L 9 9 L 0 0 Z"
}
